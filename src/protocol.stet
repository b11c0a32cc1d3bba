// A request is one JSON object in one datagram, and so is its reply.
import format
import json { Json }
import ./grammar { Grammar }
import ./report { Report }

// The most that a UDP datagram can carry over IPv4.
pub const max_datagram_size = 65_507
pub const max_phrase_size = 500
const max_id_size = 64

// The client chooses the id, to match replies with requests.
type Id = Text where it.size <= max_id_size

// Any JSON object that has a `phrase` is meant for this server. No reply has one.
data Envelope is Json { phrase: json.RawJson, id: json.RawJson? }

type Problem = bad_id | bad_phrase | phrase_too_long

data Answer is Json { id: Id?, report: format.Flat<Report> }
data Refusal is Json { id: Id?, error: Problem }

fn refuse(id: Id?, error: Problem) -> Text { json.encode(Refusal { id, error }) }

fn answer(welsh: Grammar, envelope: Envelope) -> Text {
  var id: Id? = none
  if envelope.id is some(raw) {
    id = json.try_decode<Id>(raw.text()) else return refuse(none, :bad_id)
  }

  phrase = json.try_decode<Text>(envelope.phrase.text()) else return refuse(id, :bad_phrase)
  if phrase.size > max_phrase_size { return refuse(id, :phrase_too_long) }
  json.encode(Answer { id, report: format.Flat(report.check(welsh, phrase)) })
}

// Returns none for a datagram that isn't a request. Two servers that answered each other's
// refusals would never stop.
pub fn reply_to(welsh: Grammar, datagram: [u8]) -> Text? {
  answer(welsh, try json.try_decode<Envelope>(try datagram.utf8()))
}
