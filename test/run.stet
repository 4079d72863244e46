// Runs the built server on a real socket, with stray datagrams, full plans and its slowest
// searches.
import net
import ./server { ask_for, with_server }

fn expect_quick_search(socket: net.Socket, request: Str) {
  started = Clock.monotonic()
  _ = ask_for(socket, request, "assigned")
  if Clock.monotonic() - started > 1s { panic("the search for {request} took over a second") }
}

// Everyone comes at once, until each of the 26 cars has 500 parties.
fn fill_plans(socket: net.Socket) {
  for i in 0..13_000 {
    _ = ask_for(socket, "ride {i} 0 0 {1 + i * 7 % 20} 1", "assigned")
  }

  _ = ask_for(socket, "ride extra 0 0 12 1", "refused extra busy\n")
}

// The slowest search: every step is on the new party's way, and no delay is too long.
fn search_longest_sweep(socket: net.Socket) {
  for i in 0..499 {
    _ = ask_for(socket, "ride {i} 0 {2 * i} {2 * i + 1} 1", "assigned")
  }

  expect_quick_search(socket, "ride long 0 0 1000 1")
}

// Each party asked before all the others and so reaches the car first, and may go ahead of any.
fn search_every_place(socket: net.Socket) {
  for i in 0..499 {
    _ = ask_for(socket, "ride {i} {500_000 - i * 1000} 0 {1 + i * 7 % 20} 1 @far", "assigned")
  }

  expect_quick_search(socket, "ride first 0 0 20 1 @far")
}

// If the socket cut a long datagram short, what's left of these would be a good request. A
// reply to any of these would arrive in place of the last request's.
fn ignore_strays(socket: net.Socket) {
  for text in ["", "ride a 0 0 5 1".pad_end(513), "ride a 0 0 5 1".pad_end(8000), "hello"] {
    if Udp.write(socket, text) is not :sent { panic("a stray datagram wasn't sent") }
  }

  _ = ask_for(socket, "ride a 0 3 5 1".pad_end(512), "assigned a A 6500\n")
}

fn main() {
  with_server([], socket => ignore_strays(socket))
  with_server(["--cars", "26"], socket => fill_plans(socket))
  with_server(
    ["--cars", "1", "--highest-floor", "1000", "--allowance-ms", "86400000"],
    socket => search_longest_sweep(socket),
  )
  with_server(
    [
      "--cars", "1", "--capacity", "200", "--allowance-ms", "86400000", "--keypad", "far=86400000",
      "--longest-lag-ms", "500000",
    ],
    socket => search_every_place(socket),
  )
}
