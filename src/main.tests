// These tests run the real main on a simulated network and clock. This file has the helpers for
// that, and tests the server itself. The tests of its rules are in scenes/, with a file for each
// topic.
import server/scenarios { checkpoint, send_sigterm, udp_connect_to, write_bytes }

with scenarios

pub fn with_server(settings: List<Text>, scenario: fn()) {
  listen: List<Text> = ["serve", "--listen", "127.0.0.1:8090"]
  scenarios.run(main, settings: listen + settings, scenario)
}

// Sends a datagram from the named keypad, and returns the reply, which is empty if there's none.
pub fn ask(text: Str, keypad: Str = "keypad") -> Text {
  udp_connect_to(keypad, 8090)
  write_bytes(keypad, text, 1s).bytes().utf8_lossy()
}

// The whole text of a report, so that a test names only the figures that it's about, and still
// checks them all. `waits` is the mean and the longest. The defaults are what people get if each
// has a car to themselves from the lobby to floor 5.
pub fn totals(
  people: Int,
  waits: (Int, Int) = (2000, 2000),
  journey: Int = 18000,
  delay: Int = 0,
  refused: Int = 0,
  skipped: Int = 0,
) -> Text {
  "totals people={people} mean_wait={waits.0} longest_wait={waits.1} mean_journey={journey}"
    + " longest_delay={delay} refused={refused} skipped={skipped}\n"
}

test "a datagram that isn't a command, or is too long, gets no reply and isn't counted" {
  with_server([], () => {
    expect ask("refused a malformed\n") == ""
    expect ask("ride a 0 0 5 1".pad_end(513)) == ""
    expect ask("ride a 0 0 6 1".pad_end(512)) == "assigned a A 2000\n"
    expect ask("report").ends_with(" refused=0 skipped=0\n")
  })
}

test "the server stops cleanly when it's told to" {
  with_server([], () => {
    expect ask("ride a 0 0 5 1") == "assigned a A 2000\n"
    since = checkpoint()
    send_sigterm()
    expect since.exit_codes() == [0] and checkpoint().at - since.at < 1000
  })
}
