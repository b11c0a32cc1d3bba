// Tries the built server on real sockets, with its largest requests and with many clients.
import exec
import io
import json
import net
import settings
import tasks

const welsh = embed "../welsh/"

fn ask(socket: net.Socket, request: Str) -> Text {
  if Udp.write(socket, request) is not :sent { panic("couldn't send {request}") }
  var reply = List<u8>()
  received = tasks.limit_waits(10s, () => Udp.receive(socket, edit reply, 65_535))
  if received is not :ok(_, _) { panic("no reply to {request}") }
  reply.utf8_lossy()
}

fn request(phrase: Str) -> Text { json.object().put("phrase", phrase).finish() }

fn expect_reply(socket: net.Socket, request: Str, wanted: Str) {
  reply = ask(socket, request)
  if not reply.contains(wanted) { panic("wanted {wanted}, but got {reply.first_bytes(200)}") }
}

fn connect(port: net.Port) -> net.Socket {
  :ok(socket) = Udp.connect("127.0.0.1", port) else panic("no socket")
  socket
}

fn try_largest(socket: net.Socket) {
  // Each of these phrases is 500 bytes, and has far too many readings to list.
  expect_reply(socket, request("a ".repeat(250)), `"verdict":"ok"`)
  expect_reply(socket, request("ei ci, y gwaith fawr".repeat(25)), `"verdict":"wrong"`)
  expect_reply(socket, request("fy ddu ei ci" + " ei cath".repeat(61)), `"suggestions":["fy ddu ei`)
  expect_reply(socket, request("un gwaith ".repeat(50)), `"verdict":"ok"`)
  expect_reply(socket, request("i bore ma ".repeat(50)), `"verdict":"ok"`)
  expect_reply(socket, request("Mrs. Ddal ".repeat(50)), `"verdict":"ok"`)
  expect_reply(socket, request("beth " + "ddal ".repeat(99)), `"trigger":{"text":"beth"`)
  expect_reply(socket, request("ty ".repeat(166)), `"end":497,"replacement":"tŷ"`)
  expect_reply(socket, request("ei ty ".repeat(70)), `"suggestions":["ei dŷ ei dŷ`)
  expect_reply(socket, request("#ty ".repeat(125)), `"verdict":"ok"`)
  expect_reply(socket, request("ty/".repeat(166) + "ty"), `"end":500,"replacement":"tŷ"`)
  expect_reply(socket, request("ty/".repeat(166) + "a@"), `"verdict":"ok"`)
  expect_reply(socket, request("y mor ".repeat(83)), `"end":497,"replacement":"môr"`)
  expect_reply(socket, request("y ".repeat(250)), `"error":"reply_too_long"`)
  expect_reply(socket, request("fy cath").pad_end(65_507), `"suggestions":["fy nghath"]`)
  expect_reply(socket, request("a".repeat(65_000)), `"error":"phrase_too_long"`)
}

fn request_with(phrase: Str, choices: [Text]) -> Text {
  "\{\"phrase\":{json.quote(phrase)},\"meant\":[{choices.join(",")}]}"
}

fn try_largest_with_choices(socket: net.Socket) {
  // This is about the slowest, since each of its eight suggestions has to be checked.
  slowest = "fy ddu ei ci ei ci ei ci be ma" + " na".repeat(156)
  expect_reply(socket, request_with(slowest, []), `"choices":[{"text":"ei"`)
  bare = "ei dy ei ty ei ty ei ty be ma" + " na".repeat(156)
  expect_reply(socket, request_with(bare, []), `"replacement":"thŷ"`)

  // Each de has three readings, and a trigger that's as far back as it can be.
  expect_reply(socket, request_with("ma" + " de".repeat(166), []), `"error":"reply_too_long"`)
  expect_reply(socket, request_with("a ".repeat(250), []), `{"text":"a","start":498`)
  expect_reply(socket, request_with("o law ".repeat(83), []), `"error":"reply_too_long"`)
  expect_reply(socket, request_with("ei nghi{" da".repeat(163)} hi.", []), `["ei chi da`)

  for_each_word = List.filled_by(250, at => "\{\"start\":{2 * at},\"meaning\":\"and\"}")
  expect_reply(socket, request_with("a ".repeat(250), for_each_word), `"choices":[]`)
  too_many = List.filled_by(2400, at => "\{\"start\":{2 * at % 500},\"leave\":true}")
  expect_reply(socket, request_with("a ".repeat(250), too_many), `"error":"bad_meant"`)
}

fn try_many_clients(port: net.Port) {
  _ = tasks.map_index(50, client => {
    socket = connect(port)
    for _ in 0..20 {
      expect_reply(socket, request("{client} fy cath"), "\"suggestions\":[\"{client} fy nghath\"]")
    }
  })
}

fn main() {
  program = Env.get("PROGRAM") else panic("PROGRAM isn't set")
  port = settings.port("PORT") else panic("PORT isn't set")
  io.make_folders("welsh")
  for (name, contents) in welsh { io.save("welsh/{name}", contents) }

  command = exec.any_program(program, ["--listen", "127.0.0.1:{port}", "--grammar", "welsh"])
  :started(server) = exec.start(command, exec.Start { output: :pipe, error: :inherit })
    else panic("the server didn't start")
  if Exec.stream(server, :output)?.next() is none { panic("the server didn't start") }

  try_largest(connect(port))
  try_largest_with_choices(connect(port))
  try_many_clients(port)
  if exec.stop(server, :term, 10s) is not :exited(0) { panic("the server didn't stop cleanly") }
}
