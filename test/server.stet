// Starts the built server and talks to it. Its path is in PROGRAM, and a free port is in PORT.
import exec
import net
import settings
import tasks

fn ask(socket: net.Socket, text: Str) -> Text {
  if Udp.write(socket, text) is not :sent { panic("a request wasn't sent") }
  var reply = List<u8>()
  received = tasks.limit_waits(30s, () => Udp.receive(socket, edit reply, 512))
  if received is not :ok(_, _) { panic("a request wasn't answered") }
  reply.utf8_lossy()
}

pub fn with_server(flags: List<Text>, use: fn(net.Socket)) {
  program = Env.get("PROGRAM") else panic("PROGRAM isn't set")
  port = settings.port("PORT") else panic("PORT isn't set")
  listen: List<Text> = ["serve", "--listen", "127.0.0.1:{port}"]
  command = exec.any_program(program, listen + flags)
  :started(server) = exec.start(command, exec.Start { output: :pipe, error: :inherit })
    else panic("the server didn't start")
  if Exec.stream(server, :output)?.next() is none { panic("the server didn't start") }

  :ok(socket) = Udp.connect("127.0.0.1", port) else panic("there's no socket")
  use(socket)
  if exec.stop(server, :term, 10s) is not :exited(0) { panic("the server didn't stop cleanly") }
}

pub fn ask_for(socket: net.Socket, text: Str, start: Str) -> Text {
  reply = ask(socket, text)
  if not reply.starts_with(start) { panic("{text} got {reply}") }
  reply
}

pub fn expect_counts(socket: net.Socket, people: Int, refused: Int, skipped: Int) {
  report = ask_for(socket, "report", "totals people={people} ")
  if not report.ends_with(" refused={refused} skipped={skipped}\n") {
    panic("the report is {report}")
  }
}
