// Tries the built server on a real socket.
import exec
import io
import net
import settings
import tasks

const welsh = embed "../welsh/"

fn ask(socket: net.Socket, request: Str) -> Text {
  if Udp.write(socket, request) is not :sent { panic("couldn't send {request}") }
  var reply = List<u8>()
  received = tasks.limit_waits(10s, () => Udp.receive(socket, edit reply, 65_535))
  if received is not :ok(_, _) { panic("no reply to {request}") }
  reply.utf8_lossy()
}

fn main() {
  program = Env.get("PROGRAM") else panic("PROGRAM isn't set")
  port = settings.port("PORT") else panic("PORT isn't set")
  io.make_folders("welsh")
  for (name, contents) in welsh { io.save("welsh/{name}", contents) }

  command = exec.any_program(program, ["--listen", "127.0.0.1:{port}", "--grammar", "welsh"])
  :started(server) = exec.start(command, exec.Start { output: :pipe, error: :inherit })
    else panic("the server didn't start")
  if Exec.stream(server, :output)?.next() is none { panic("the server didn't start") }

  :ok(socket) = Udp.connect("127.0.0.1", port) else panic("no socket")
  reply = ask(socket, `{"phrase":"zebra"}`)
  if not reply.contains(`"unknown":[{"text":"zebra"`) { panic("wrong reply: {reply}") }

  if exec.stop(server, :term, 10s) is not :exited(0) { panic("the server didn't stop cleanly") }
}
