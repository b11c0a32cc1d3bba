// What a learner could say that they meant, and what they'd then be told.
import ./choice { Choice }
import ./grammar { Grammar }
import ./lookup { Word }
import ./report { Verdict }
import ./search { Prospect }

// `verdict` is the one that the phrase would get, if this meaning were chosen too.
pub data Outcome { meaning: Text, verdict: Verdict }

// A word that has two or more meanings on offer.
pub data Offer { text: Text, start: Size, end: Size, meanings: List<Outcome> }

// Rows with the same meaning count as one, which has the place of the first.
fn outcomes(welsh: Grammar, word: Word, prospects: [Prospect]) -> List<Outcome> {
  rows = word.candidates.sorted_by(candidate => candidate.sense)
  var found = List<Outcome>()
  for meaning in Set.of(rows.map(candidate => welsh.sense(candidate).meaning)) {
    own = prospects.filter(prospect => welsh.dictionary.senses[prospect.sense].meaning == meaning)
    if own.is_empty() { continue }
    is_ok = own.any(prospect => not prospect.has_mistake)
    found.push(Outcome { meaning, verdict: if is_ok { :ok } else { :wrong } })
  }

  found
}

pub fn offers(welsh: Grammar, text: Str, choices: [Choice]) -> List<Offer> {
  words = lookup.look_up(welsh, text, choices).words
  var found = List<Offer>()
  for at, prospects in search.prospects(welsh, words) {
    meanings = outcomes(welsh, words[at], prospects)
    if meanings.size < 2 { continue }
    span = words[at].span
    found.push(Offer { text: span.text(text), start: span.start, end: span.end, meanings })
  }

  found
}
