import ./starter

fn request(phrase: Str) -> Text { json.object().put("id", "7").put("phrase", phrase).finish() }

test "a distant client is told how far to pad its request, and then gets the whole answer" {
  short = request("ei cath")
  whole = reply_to(starter.welsh, short, is_local: true) else panic("a request is answered")
  size = (whole.size + 2) / 3
  refusal = "\{\"id\":\"7\",\"error\":\"needs_padding\",\"size\":{size}}"
  expect reply_to(starter.welsh, short, is_local: false) == refusal
  expect reply_to(starter.welsh, short.pad_end(size - 1), is_local: false) == refusal
  expect reply_to(starter.welsh, short.pad_end(size), is_local: false) == whole
}

test "a place counts the phrase's own bytes, and not those of its escapes in JSON" {
  escaped = `{"id":"7","phrase":"\"t\u0177\"\n\ud83d\udc08 fy cath"}`
  reply = reply_to(starter.welsh, escaped, is_local: true) else panic("a request is answered")
  expect reply == reply_to(starter.welsh, request("\"tŷ\"\n🐈 fy cath"), is_local: true)
  expect reply.contains(`{"text":"cath","start":14,"end":18,"replacement":"nghath"}`)
}

test "a null id makes no difference to any answer or refusal" {
  phrase = each(`"ci"`, `"ei cath"`, "5", "null", "\"{" ".repeat(501)}\"")
  (id, is_local) = (each(`"id":null,`, `"id" : null ,`), each(false, true))
  expect reply_to(starter.welsh, "\{{id}\"phrase\":{phrase}}", is_local)
    == reply_to(starter.welsh, "\{{" ".repeat(id.size)}\"phrase\":{phrase}}", is_local)
}

test "any other id that isn't a string is refused" {
  id = each("7", "0", "false", "[]", "[null]", `{}`)
  expect reply_to(starter.welsh, "\{\"id\":{id},\"phrase\":\"fy cath\"}", is_local: true)
    == `{"error":"bad_id"}`
}

fn reply_for(phrase: Str) -> Text {
  reply_to(starter.welsh, request(phrase), is_local: true) else panic("a request is answered")
}

test "a suggestion that would be refused as too long is left out, and its correction isn't" {
  reply = reply_for("fy cath".pad_end(499))
  expect reply.starts_with(`{"id":"7","verdict":"wrong","suggestions":[],`)
  expect reply.contains(`"replacement":"nghath"`)
}

data Advice is Json { suggestions: List<Text> }

test "near the limit, just those suggestions are sent that the server would accept" {
  mistake = each("ei cath", "yn Caerdydd", "y gardd", "yr gath", "ei tad, fy cath, dy gardd")
  phrase = mistake.pad_end(each(490..=500))
  accepted =
    starter.suggested(phrase).filter(suggestion => reply_for(suggestion).contains(`"verdict":"ok"`))
  expect json.decode<Advice>(reply_for(phrase)).suggestions == accepted
}

test "an answer that wouldn't fit in a datagram is refused" {
  rules = "after,across,word,letters,change,reason\n=i,,,,soft,{"Why. ".repeat(200)}"
  wordy = starter.with_file(:rules, rules)
  expect reply_to(wordy, request("i ci ".repeat(100)), is_local: true)
    == `{"id":"7","error":"reply_too_long"}`
}

test "any phrase that's short enough gets a reply" (phrase: Text, is_local: Bool) {
  expect reply_to(starter.welsh, request(phrase.first_bytes(max_phrase_size)), is_local) is not none
}

fn request_with(phrase: Str, meant: Str) -> Text {
  "\{\"id\":\"7\",\"phrase\":{json.quote(phrase)},\"meant\": {meant} }"
}

fn reply_with(phrase: Str, meant: Str) -> Text {
  reply_to(starter.welsh, request_with(phrase, meant), is_local: true)
    else panic("a request is answered")
}

test "a request may choose meanings and leave words, in any order" {
  meant =
    `[{"start":12,"meaning":"his"},{"leave":true,"start":19},{"meaning":"h\u0065r","start":4}]`
  reply = reply_with("tŷ ei tad a'i mam Wyn", meant)
  expect reply.contains(`"suggestions":["tŷ ei thad a'i fam Wyn"]`)
  expect reply.contains(`"unknown":[{"text":"Wyn","start":19,"end":22}]`)
}

test "a null meant counts as none" {
  phrase = each("Mae ei brawd yn canu", "ei cath")
  expect reply_with(phrase, "null") == reply_for(phrase)
}

test "a meant that has any other form, or doesn't fit the phrase, is refused" {
  meant = each(
    `"his"`,
    "false",
    `{"start":0,"meaning":"his"}`,
    "[null]",
    `[[0,"his"]]`,
    `[{"start":0}]`,
    `[{"meaning":"his","leave":true}]`,
    `[{"start":0,"leave":false}]`,
    `[{"start":0,"leave":"true"}]`,
    `[{"start":0,"meaning":null}]`,
    `[{"start":0,"meaning":"his","leave":true}]`,
    `[{"start":0,"meaning":"his","leave":null}]`,
    `[{"start":0,"meaning":"his","text":"ei"}]`,
    `[{"start":0,"meaning":"his","meaning":"her"}]`,
    `[{"start":"0","leave":true}]`,
    `[{"start":0.5,"leave":true}]`,
    `[{"start":1,"leave":true}]`,
    `[{"start":-1,"leave":true}]`,
    `[{"start":11,"leave":true}]`,
    `[{"start":99999999999999999999,"leave":true}]`,
    `[{"start":0,"meaning":"His"}]`,
    `[{"start":0,"meaning":"cat"}]`,
    `[{"start":8,"meaning":"cat"}]`,
    `[{"start":0,"meaning":"his"},{"start":0,"meaning":"his"}]`,
    `[{"start":0,"leave":true},{"start":8,"leave":true},{"start":0,"meaning":"her"}]`,
    "[".repeat(1000) + "]".repeat(1000),
  )
  expect reply_with("ei cath xyz", meant) == `{"id":"7","error":"bad_meant"}`
}

test "refusals of the id and the phrase come before that of meant" {
  expect reply_with("a".repeat(501), `"his"`) == `{"id":"7","error":"phrase_too_long"}`
  expect reply_to(starter.welsh, `{"meant":"his","phrase":5}`, is_local: true)
    == `{"error":"bad_phrase"}`
  expect reply_to(starter.welsh, `{"meant":"his","phrase":"ci","id":7}`, is_local: true)
    == `{"error":"bad_id"}`
}

test "a reply has choices just when its request has meant" {
  phrase = "Mae ei brawd yn canu"
  plain = `{"id":"7","verdict":"ok","suggestions":[],"words":[],"unknown":[]}`
  expect reply_for(phrase) == plain
  expect reply_with(phrase, "[]")
    == [
      plain.trim_suffix("}"),
      `,"choices":[{"text":"ei","start":4,"end":6,"meanings":[`,
      `{"meaning":"his","verdict":"wrong"},{"meaning":"her","verdict":"ok"}]}]}`,
    ].join("")
  expect reply_with(phrase, `[{"start":4,"meaning":"his"}]`).ends_with(`,"choices":[]}`)
}

test "the limits on a reply's size cover its choices" {
  short = request_with("ei brawd", "[]")
  whole = reply_with("ei brawd", "[]")
  size = (whole.size + 2) / 3
  expect reply_to(starter.welsh, short.pad_end(size - 1), is_local: false)
    == "\{\"id\":\"7\",\"error\":\"needs_padding\",\"size\":{size}}"
  expect reply_to(starter.welsh, short.pad_end(size), is_local: false) == whole

  long = "o law ".repeat(75)
  expect reply_for(long).contains(`"verdict":"ok"`)
  expect reply_with(long, "[]") == `{"id":"7","error":"reply_too_long"}`
}
