// Fills the built server's memory with a million requests that all have the same id.
// It has a file to itself so that it runs beside the other slow scripts, and not after them.
import ./server { ask_for, expect_counts, with_server }

fn main() {
  with_server(["--reuse-ids-after-ms", "20000"], socket => {
    first = ask_for(socket, "ride a 0 3 12 1", "assigned a A 6500\n")
    for i in 1..1_000_000 {
      _ = ask_for(socket, "ride a {i * 20_000} 0 {1 + i * 7 % 20} 1", "assigned")
    }

    // Each of them counted, and a request that's `full` doesn't take the id.
    _ = ask_for(socket, "ride b 20000000000 0 12 1", "refused b full\n")
    _ = ask_for(socket, "ride a 20000000000 0 12 1", "refused a full\n")
    _ = ask_for(socket, "ride a 20000000001 0 12 1", "refused a full\n")
    _ = ask_for(socket, "ride a 19999999999 0 12 1", "refused a id_reused\n")
    _ = ask_for(socket, "ride a 0 3 12 1", first)
    expect_counts(socket, people: 1_000_000, refused: 0, skipped: 4)
  })
}
