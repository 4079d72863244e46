// Fills the built server's memory with a million requests that each have their own id.
//
// A million requests take about half a minute, and scripts run side by side, so each of the three
// ways to a million has its own: unique_ids.stet, reused_ids.stet and refused_times.stet.
import ./server { ask_for, expect_counts, with_server }

fn main() {
  with_server([], socket => {
    first = ask_for(socket, "ride first 0 0 12 1", "assigned first A 2000\n")
    for i in 1..1_000_000 {
      _ = ask_for(socket, "ride {i.zero_pad(64)} {i * 20_000} 0 {1 + i * 7 % 20} 1", "assigned")
    }

    // It's full, and still knows the first of them.
    _ = ask_for(socket, "ride extra 0 0 12 1", "refused extra full\n")
    _ = ask_for(socket, "ride first 0 0 12 1", first)
    expect_counts(socket, people: 1_000_000, refused: 0, skipped: 1)
  })
}
