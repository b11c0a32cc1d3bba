// These tests run the real main on a simulated network and clock.
import tasks
import server/scenarios { checkpoint, send_sigterm, udp_connect_to, write_bytes }
import ./starter

with scenarios

const arguments = "--listen 127.0.0.1:8090 --grammar ."

fn with_server_on(files: [(Str, [u8])], scenario: fn()) {
  scenarios.run(main, settings: arguments.words().list(), files: files, scenario)
}

fn with_server(scenario: fn()) { with_server_on(starter.files, scenario) }

fn files_with(file: starter.File, contents: [u8]) -> List<(Str, [u8])> {
  starter.files.map(
    ((name, text)) => (name, if name == file.file_name() { contents } else { text })
  )
}

fn files_without(left_out: Str) -> List<(Str, [u8])> {
  starter.files.filter(((name, _)) => name != left_out)
}

// Sends a datagram, and returns the reply, which is empty if none comes.
fn send(client: Str, datagram: [u8]) -> Text {
  udp_connect_to(client, 8090)
  write_bytes(client, datagram, 1s).bytes().utf8_lossy()
}

// Does the same from another machine.
fn send_from_afar(datagram: [u8]) -> Text {
  server = net.any_host(scenarios.main_host().address())
  scenarios.host("afar").run_function(() => {
    :ok(socket) = Udp.connect(server, 8090) else panic("no socket")
    var reply = List<u8>()
    _ = Udp.write(socket, datagram)
    _ = tasks.limit_waits(1s, () => Udp.receive(socket, edit reply, 65_535))
    reply.utf8_lossy()
  })
}

test "a reply has the request's id, and the place of each unknown word" {
  with_server(() => {
    expect send("a", `{"id":"7","phrase":" zebra! cath"}`)
      == `{"id":"7","verdict":"ok","suggestions":[],"words":[],"unknown":[{"text":"zebra","start":1,"end":6}]}`
  })
}

test "a mistake comes back with its place, its trigger and its reason" {
  with_server(() => {
    expect send("a", `{"phrase":"fy cath"}`)
      == [
        `{"verdict":"wrong","suggestions":["fy nghath"],`,
        `"words":[{"text":"cath","start":3,"end":7,"status":"wrong","readings":[`,
        `{"base":"cath","meaning":"cat","mutation":"nasal",`,
        `"trigger":{"text":"fy","start":0,"end":2,"meaning":"my"},`,
        `"reason":"Fy causes a nasal mutation.",`,
        `"corrections":[{"text":"cath","start":3,"end":7,"replacement":"nghath"}]}]}],`,
        `"unknown":[]}`,
      ].join("")
  })
}

test "an answer doesn't depend on what else is asked, before it or at the same time" {
  requests = ["ei", "cath", "fy", "gath"].map(phrase => "\{\"phrase\":\"{phrase}\"}")
  with_server(() => {
    in_turn = requests.map(request => send("a", request))
    at_once = simulate(only: [], () => tasks.map_index(4, i => send("client-{i}", requests[i])))
    expect at_once == in_turn
    expect in_turn.map(reply => reply.contains(`"verdict":"ok"`)) == [true, true, true, false]
  })
}

test "a sender on another machine has to pad its request, and one on this machine doesn't" {
  scenarios.run(
    main,
    settings: ["--listen", "0.0.0.0:8090", "--grammar", "."],
    files: starter.files,
    () => {
      request = `{"phrase":"ei cath"}`
      whole = send("a", request)
      expect whole.contains(`"suggestions":["ei gath","ei chath"]`)

      size = (whole.size + 2) / 3
      refusal = "\{\"error\":\"needs_padding\",\"size\":{size}}"
      expect send_from_afar(request) == refusal
      expect send_from_afar(request.pad_end(size - 1)) == refusal
      expect send_from_afar(request.pad_end(size)) == whole
    },
  )
}

test "a null id is taken for no id" {
  with_server(() => {
    expect send("a", `{"id":null,"phrase":"fy cath"}`) == send("a", `{"phrase":"fy cath"}`)
  })
}

test "a bad request is refused" {
  with_server(() => {
    expect send("a", `{"id":"7","phrase":5}`) == `{"id":"7","error":"bad_phrase"}`
    expect send("a", `{"id":7,"phrase":"ci"}`) == `{"error":"bad_id"}`
    expect send("a", "\{\"id\":\"{"x".repeat(65)}\",\"phrase\":\"ci\"}") == `{"error":"bad_id"}`
    expect send("a", "\{\"phrase\":\"{" ".repeat(501)}\"}") == `{"error":"phrase_too_long"}`
    expect not send("a", "\{\"phrase\":\"{" ".repeat(500)}\"}").contains("error")
  })
}

test "a datagram that isn't a request gets no reply, and nor does a reply" {
  with_server(() => {
    expect send("a", "ei gath").is_empty()
    expect send("a", [0xff, 0]).is_empty()
    expect send("a", send("a", `{"phrase":"ei gath"}`)).is_empty()
    expect send("a", send("a", `{"phrase":5}`)).is_empty()
  })
}

test "a request that has a member twice gets no reply" {
  request = each(
    `{"phrase":"fy cath","phrase":"ci"}`,
    `{"id":"1","id":"2","phrase":"ci"}`,
    `{"phrase":"ci","meant":[],"meant":[]}`,
  )
  with_server(() => { expect send("a", request).is_empty() })
}

test "a request may have other members, or an empty phrase" {
  with_server(() => {
    expect send("a", each(`{"phrase":"ci","lesson":3}`, `{"phrase":""}`))
      == `{"verdict":"ok","suggestions":[],"words":[],"unknown":[]}`
  })
}

test "the limit on an id counts its bytes" {
  id = "ŵ".repeat(32)
  with_server(() => {
    expect send("a", "\{\"id\":\"{id}\",\"phrase\":\"ci\"}")
      .starts_with("\{\"id\":\"{id}\",\"verdict\"")
    expect send("a", "\{\"id\":\"{id}a\",\"phrase\":\"ci\"}") == `{"error":"bad_id"}`
  })
}

test "the server stops when it's told to" {
  with_server(() => {
    since = checkpoint()
    send_sigterm()
    expect since.exit_codes() == [0] and checkpoint().at - since.at < 1000
  })
}

test "a mistake in the tutors' files stops the server from starting, and says where it is" {
  bad_rules = "after,across,word,letters,change,reason\nartikle,,,,soft,Why."
  scenarios.run(main, autostart: false, files: files_with(:rules, bad_rules), () => {
    result = scenarios.run_command(arguments)
    expect result.exit_code == 2
    expect result.stderr.contains(`"rules.csv", line 2: "artikle" isn't in tags.csv`)
  })
}

test "a folder with no settling.csv still loads, and no pronoun settles a word" {
  with_server_on(files_without("settling.csv"), () => {
    expect send("a", `{"phrase":"ei gath hi"}`).starts_with(`{"verdict":"ok"`)
  })
}

test "a circumflex is only put back if the folder has circumflex.csv" {
  (left_out, wanted) = each(
    ("", `{"verdict":"wrong","suggestions":["fy nhŷ"],`),
    ("circumflex.csv", `{"verdict":"ok","suggestions":[],"words":[],"unknown":[{"text":"ty",`),
  )
  with_server_on(files_without(left_out), () => {
    expect send("a", `{"phrase":"fy ty"}`).starts_with(wanted)
  })
}

test "a settling.csv that can't be read isn't taken for one that's missing" {
  scenarios.run(main, autostart: false, files: files_with(:settling, [0xff]), () => {
    result = scenarios.run_command(arguments)
    expect result.exit_code == 2 and result.stderr.contains("settling.csv")
  })
}

fn expect_suggestion(phrase: Str, suggestion: Str) {
  expect send("a", "\{\"phrase\":\"{phrase}\"}")
    .starts_with("\{\"verdict\":\"wrong\",\"suggestions\":[\"{suggestion}\"],")
}

test "files may be saved as a spreadsheet saves them, with a byte order mark and CRLF" {
  texts = starter.files.map(
    ((name, text)) => (name, "\u{feff}" + text.utf8_lossy().replace("\n", "\r\n"))
  )
  with_server_on(texts.map(((name, text)) => (name, text.bytes)), () => {
    expect_suggestion("fy ty", "fy nhŷ")
    expect_suggestion("ei gath hi", "ei chath hi")
    expect_suggestion("yn Caerdydd", "yng Nghaerdydd")
  })
}

test "with an empty rules.csv, every mutation is corrected, and spellings still apply" {
  with_server_on(files_with(:rules, ""), () => {
    expect send("a", `{"phrase":"fy cath"}`).starts_with(`{"verdict":"ok"`)
    expect_suggestion("fy nghath", "fy cath")
    expect_suggestion("y afal", "yr afal")
  })
}

test "the server doesn't start without rules.csv, or without --grammar" {
  scenarios.run(main, autostart: false, files: files_without("rules.csv"), () => {
    result = scenarios.run_command(arguments)
    expect result.exit_code == 2 and result.stderr.contains("rules.csv")
    expect scenarios.run_command("--listen 127.0.0.1:8090").exit_code == 2
  })
}

test "the server exits with 1 if its port is in use" {
  with_server(() => { expect scenarios.run_command(arguments).exit_code == 1 })
}
