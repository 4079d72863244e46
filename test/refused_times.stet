// Fills the built server's memory with a million requests that are refused for their times.
import ./server { ask_for, with_server }

fn main() {
  with_server([], socket => {
    _ = ask_for(socket, "ride a 1000000000 0 12 1", "assigned a A 2000\n")
    for i in 1..999_999 {
      _ = ask_for(socket, "ride b {i} 0 12 1", "refused b too_far_behind\n")
    }

    // None of them took the id, but each of them counted and is remembered.
    _ = ask_for(socket, "ride b 1000000000 0 12 1", "assigned b A 3000\n")
    _ = ask_for(socket, "ride c -1 0 12 1", "refused c full\n")
    _ = ask_for(socket, "ride b 1 0 12 1", "refused b too_far_behind\n")
    report = ask_for(socket, "report", "totals people=2 ")
    if not report.ends_with(" refused=999998 skipped=1\n") { panic("the report is {report}") }
  })
}
