// A request is one JSON object in one datagram, and so is its reply.
import format
import json { Json }
import ./checker
import ./choice { Choice, leave, means }
import ./grammar { Grammar }
import ./lookup
import ./offer { Offer }
import ./report { Report }

// The most that a UDP datagram can carry over IPv4.
pub const max_datagram_size = 65_507
pub const max_phrase_size = 500
const max_id_size = 64

// A sender's address can be forged, so a large reply to a small request could flood someone else.
// As in QUIC, a reply that leaves this machine is at most three times the size of its request.
const max_amplification = 3

// The client chooses the id, to match replies with requests.
type Id = Text where it.size <= max_id_size

// Any JSON object that has a `phrase` is meant for this server. No reply has one.
data Envelope is Json { phrase: json.RawJson, id: json.RawJson?, meant: json.RawJson? }

type Problem = bad_id | bad_phrase | phrase_too_long | bad_meant | reply_too_long | needs_padding

type Answer { id: Id?, report: format.Flat<Report>, offers: List<Offer>? }
  // A learner can send back any suggestion.
  claim every suggestion in @report.value.suggestions { suggestion.size <= max_phrase_size }

Answer is Json { offers as "choices" }

// With :needs_padding, `size` is how long the request has to be.
data Refusal is Json { id: Id?, error: Problem, size: Int? = none }

fn refuse(id: Id?, error: Problem) -> Text { json.encode(Refusal { id, error }) }

fn parse_choice(choice: json.Node) -> Choice? {
  if (try choice.as_object()).count() != 2 { return none }
  start = try Size.of(try choice.at("start").as_int())
  if choice.at("leave").as_bool() == true { return leave(start) }
  means(start, try choice.at("meaning").as_text())
}

fn parse_choices(raw: json.RawJson) -> List<Choice>? {
  list = json.parse(raw.text()) catch _ { return none }
  var choices = List<Choice>()
  for choice in try list.root().as_list() { choices.push(try parse_choice(choice)) }
  choices
}

fn answer(welsh: Grammar, envelope: Envelope, room: Int) -> Text {
  var id: Id? = none
  if envelope.id is some(raw) and raw.text() != "null" {
    id = json.try_decode<Id>(raw.text()) else return refuse(none, :bad_id)
  }

  phrase = json.try_decode<Text>(envelope.phrase.text()) else return refuse(id, :bad_phrase)
  if phrase.size > max_phrase_size { return refuse(id, :phrase_too_long) }
  var choices = List<Choice>(), offers: List<Offer>? = none
  if envelope.meant is some(raw) and raw.text() != "null" {
    choices = parse_choices(raw) else return refuse(id, :bad_meant)
    if not lookup.fits(welsh, phrase, choices) { return refuse(id, :bad_meant) }
    offers = offer.offers(welsh, phrase, choices)
  }

  var found = checker.check(welsh, phrase, choices)
  found.suggestions.retain(suggestion => suggestion.size <= max_phrase_size)
  reply = json.encode(Answer { id, report: format.Flat(found), offers })
  if reply.size > max_datagram_size { return refuse(id, :reply_too_long) }
  if reply.size <= room { return reply }
  json.encode(Refusal { id, error: :needs_padding, size: reply.size.ceil_div(max_amplification) })
}

// Returns none for a datagram that isn't a request. Two servers that answered each other's
// refusals would never stop. It uses no port, so a reply can't depend on an earlier request.
pub fn reply_to(welsh: Grammar, datagram: [u8], is_local: Bool) -> Text? uses nothing {
  claim if result is some(reply) {
    reply.size <= 65_507 and (is_local or reply.size <= 3 * datagram.size)
  }

  room = if is_local {
    max_datagram_size
  } else {
    min(max_amplification * datagram.size, max_datagram_size)
  }

  reply = answer(welsh, try json.try_decode<Envelope>(try datagram.utf8()), room)
  if reply.size <= room { reply } else { none }
}
