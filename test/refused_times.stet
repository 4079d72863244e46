// Fills the built server's memory with a million requests that are refused for their times.
// It has a file to itself so that it runs beside the other slow scripts, and not after them.
import ./server { ask_for, expect_counts, with_server }

fn main() {
  with_server([], socket => {
    _ = ask_for(socket, "ride a 1000000000 0 12 1", "assigned a A 2000\n")
    for i in 1..999_999 {
      _ = ask_for(socket, "ride b {i} 0 12 1", "refused b too_far_behind\n")
    }

    // None of them took the id, but each of them counted and is remembered.
    _ = ask_for(socket, "ride b 1000000000 0 12 1", "assigned b A 3000\n")
    _ = ask_for(socket, "ride c -1 0 12 1", "refused c full\n")
    _ = ask_for(socket, "ride b 1 0 12 1", "refused b too_far_behind\n")
    expect_counts(socket, people: 2, refused: 999_998, skipped: 1)
  })
}
