// treiglo --listen HOST:PORT --grammar FOLDER
//
// A stateless UDP server that checks the mutations in a Welsh phrase.

import cli
import io
import net
import serving
import tasks
import ./grammar { Grammar }
import ./protocol

// Nothing is sent but the reply to a request.
claim never uses Udp except [net.listen_udp, next_datagram, Udp.reply]
claim never uses Udp.reply except [handle_datagram]

data Options is cli.Cli {
  listen: net.Address,  // where requests arrive, over UDP
  grammar: cli.File,    // the folder that has the tutors' words and rules
}

data Datagram { sender: net.Peer, bytes: List<u8> }

fn next_datagram(socket: net.Socket) -> tasks.Next<Datagram> {
  var bytes = List<u8>()
  match Udp.receive(socket, edit bytes, protocol.max_datagram_size) {
    :ok(_, sender) => :ok(Datagram { sender, bytes })
    :refused | :timed_out => :not_yet
    :closed | :canceled | :malformed => :done
  }
}

fn handle_datagram(socket: net.Socket, welsh: Grammar, datagram: Datagram) {
  // A forged request can't be used to flood another machine.
  claim Udp.reply.calls.size <= 1
  claim before Udp.reply(_, to, bytes) {
    to == datagram.sender
      and (bytes.size <= 3 * datagram.bytes.size
        or to.endpoint() is some(receiver) and receiver.address.scope() is :loopback)
  }

  is_local = datagram.sender.endpoint() is some(sender) and sender.address.scope() is :loopback
  reply = protocol.reply_to(welsh, datagram.bytes, is_local) else return
  _ = Udp.reply(socket, datagram.sender, reply)  // If it's lost, the client asks again.
}

// Gives each datagram a task of its own, so that a panic or a limit ends only that request. Returns
// true if it was canceled, and false if the socket failed.
fn serve(socket: net.Socket, welsh: Grammar) -> Bool {
  tasks.workers<Datagram>(
    limits: tasks.request_limits,
    () => next_datagram(socket),
    datagram => handle_datagram(socket, welsh, datagram),
  )
  tasks.is_canceled()
}

// A folder that was written for an earlier server doesn't have the newer files.
fn read_if_there(file: Path) -> Text {
  io.read_text(file) catch io.Error { reason: :missing, .. } { "" }
}

fn load(folder: Path) -> Grammar {
  grammar.load(grammar.Sheets {
    tags: io.read_text("{folder}/tags.csv"),
    words: io.read_text("{folder}/words.csv"),
    rules: io.read_text("{folder}/rules.csv"),
    impossible: io.read_text("{folder}/impossible.csv"),
    spellings: io.read_text("{folder}/spellings.csv"),
    settling: read_if_there("{folder}/settling.csv"),
    circumflex: read_if_there("{folder}/circumflex.csv"),
  })
}

// The exit code is 2 for a bad option or a mistake in the tutors' files, and 1 for any other
// failure.
fn main() -> u8 {
  options = cli.read<Options>("treiglo") catch e { return cli.report(e) }
  welsh = load(options.grammar.path()) catch e { return io.report(2, "treiglo: {e}") }
  _serving = serving.begin()
  socket = net.listen_udp(options.listen.host, options.listen.port) catch e {
    return io.report(1, "treiglo: {e}")
  }

  Console.line("listening on {options.listen}")
  was_told_to_stop =
    tasks.cancel_when(() => serve(socket, welsh), () => { _ = Signal.wait_for_term() })
  if was_told_to_stop { 0 } else { io.report(1, "treiglo: the socket failed") }
}
