// What a learner could say that they meant, and what they'd then be told.
import ./choice { Choice }
import ./grammar { Grammar }
import ./lookup { Word }
import ./report { Verdict }
import ./search { Costs, Lattice }

// `verdict` is the one that the phrase would get, if this meaning were chosen too.
pub data Outcome { meaning: Text, verdict: Verdict }

// A word that has two or more meanings on offer.
pub data Offer { text: Text, start: Size, end: Size, meanings: List<Outcome> }

// A sense that a word has in some reading with the fewest impossible pairs.
data Prospect { sense: Size, has_mistake: Bool }

// Returns each word's prospects. If a good reading gives it a sense, that has one with no mistake.
//
// A step knows the least that it costs to get to it. Going back from the end finds the least that
// it costs to go on, so one search gives the cheapest reading through every step.
fn prospects_of(welsh: Grammar, words: [Word]) -> List<List<Prospect>> {
  Lattice { layers, totals } = search.explore(welsh, words)
  least = totals.values().min() else panic("a known word has a candidate")
  var found = List.filled(words.size, List<Prospect>())
  var to_end = Costs.of(totals.keys(), context => (context, search.no_cost))
  for at, steps in reverse layers {
    var from_before = Costs()
    for step in steps {
      rest = to_end.get(step.after) else panic("each step leads to another")
      onward = step.cost().plus(rest)
      whole = step.cost_before.plus(onward)
      if whole.impossible_pairs == least.impossible_pairs {
        found[at].push_unique(Prospect {
          sense: step.candidate.sense,
          has_mistake: whole.mistakes > 0,
        })
      }

      edit cheapest_onward = from_before.get_or_insert(step.before, onward)
      if onward < cheapest_onward { cheapest_onward = onward }
    }

    to_end = from_before
  }

  found
}

// Rows with the same meaning count as one, which has the place of the first.
fn outcomes(welsh: Grammar, word: Word, prospects: [Prospect]) -> List<Outcome> {
  rows = word.candidates.sorted_by(candidate => candidate.sense)
  var found = List<Outcome>()
  for meaning in Set.of(rows.map(candidate => welsh.sense(candidate).meaning)) {
    own = prospects.filter(prospect => welsh.dictionary.senses[prospect.sense].meaning == meaning)
    if own.is_empty() { continue }
    is_ok = own.any(prospect => not prospect.has_mistake)
    found.push(Outcome { meaning, verdict: if is_ok { :ok } else { :wrong } })
  }

  found
}

pub fn offers(welsh: Grammar, text: Str, choices: [Choice]) -> List<Offer> {
  words = lookup.look_up(welsh, text, choices).words
  var found = List<Offer>()
  for at, prospects in prospects_of(welsh, words) {
    meanings = outcomes(welsh, words[at], prospects)
    if meanings.size < 2 { continue }
    span = words[at].span
    found.push(Offer { text: span.text(text), start: span.start, end: span.end, meanings })
  }

  found
}
