// lobby serve --listen HOST:PORT [settings]
//
// A UDP server that answers each keypad's request with a car's letter and the expected wait.
import cli
import io
import net
import serving
import shared_state
import tasks
import ./dispatcher { Dispatcher, Shared }
import ./protocol { Command }
import ./tower { Tower }
import ./walking { WalkFlags }

const max_datagram_size = 512

// Nothing else reaches the state.
claim never uses shared_state.change except [run_command]
claim never uses Shared except [run_command]

// Assigns elevators to the parties that ask at a tower's keypads.
data Options {
  listen: net.Address,  // where the keypads send their datagrams
  action: Action,
}

Options is cli.Cli { action as "COMMAND" }

type Action =
  | serve(Tower, WalkFlags)  // answer requests, with these settings

data Datagram { sender: net.Peer, bytes: List<u8> }

fn next_datagram(socket: net.Socket) -> tasks.Next<Datagram> {
  var bytes = List<u8>()
  match Udp.receive(socket, edit bytes, max_datagram_size) {
    :ok(_, sender) => :ok(Datagram { sender, bytes })
    :refused | :timed_out => :not_yet
    :closed | :canceled | :malformed => :done
  }
}

fn run_command(command: Command) -> Text {
  // A ride is put to the dispatcher once, just as it was read, a malformed line is counted, and
  // nothing else changes the state.
  claim shared_state.change.calls.size == if command is :report { 0 } else { 1 }
  claim if command is :malformed(_) { Dispatcher.skip called }
  claim before Dispatcher.answer(_, id, request) {
    command is :ride(sent_id, sent) and id == sent_id and request == sent
  }

  // The reply is the text of what the dispatcher said.
  claim if command is :ride(id, _) {
    any Dispatcher.answer(_, _, _) returned answer { result == protocol.answer_text(id, answer) }
  }

  claim if command is :report {
    any Dispatcher.report(_) returned report { result == protocol.report_text(report) }
  }

  match command {
    :ride(id, request) => {
      answer = shared_state.change(Shared, (state, _) => state.answer(id, request))
      protocol.answer_text(id, answer)
    }
    :report => protocol.report_text(shared_state.read(Shared, state => state.report()))
    :malformed(id) => {
      shared_state.change(Shared, (state, _) => state.skip())
      protocol.refusal_text(id, "malformed")
    }
  }
}

fn handle_datagram(socket: net.Socket, datagram: Datagram) {
  // A command is run once, just as it was read, and its reply goes to whoever sent it.
  spec sent = protocol.parse(datagram.bytes)
  claim run_command.calls.size == if sent is none { 0 } else { 1 }
  claim before run_command(command) { sent == command }
  claim Udp.reply.calls.size == run_command.calls.size
  claim before Udp.reply(_, receiver, bytes) {
    receiver == datagram.sender and any run_command(_) returned reply { bytes == reply.bytes }
  }

  command = protocol.parse(datagram.bytes) else return

  // If the reply is lost, here or on the way, the keypad asks again.
  _ = Udp.reply(socket, datagram.sender, run_command(command))
}

// Returns true if it was told to stop, and false if the socket failed.
fn serve(socket: net.Socket) -> Bool {
  // One at a time, so that a recording that's sent in the same order gets the same answers.
  tasks.workers<Datagram>(
    max_tasks: 1,
    limits: tasks.request_limits,
    () => next_datagram(socket),
    datagram => handle_datagram(socket, datagram),
  )
  tasks.is_canceled()
}

fn main() -> u8 {
  Options { listen: address, action } = cli.read<Options>("lobby") catch e { return cli.report(e) }
  :serve(tower, walk_flags) = action
  walking = walk_flags.to_walking(tower.cars) catch e {
    return cli.report(cli.invalid("lobby", e.message))
  }

  _serving = serving.begin()
  socket = net.listen_udp(address.host, address.port) catch e { return io.report(1, "lobby: {e}") }
  port = LocalPort.of_socket(socket) else panic("an open UDP socket has a port")
  Console.line("listening on {address.line_with_port(port)}")
  with Shared = dispatcher.new(tower, walking) {
    was_told_to_stop = tasks.cancel_when(() => serve(socket), () => { _ = Signal.wait_for_term() })
    if was_told_to_stop { 0 } else { io.report(1, "lobby: the socket failed") }
  }
}
