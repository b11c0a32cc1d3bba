// Guesses what a word means from a pronoun that follows it, by the tutors' settling.csv.
//
// Here `words` has every word of the phrase, known or not, each with all of its ways to be read,
// whichever meaning was chosen.
import ./grammar { Grammar, Settling }
import ./lookup { Word }
import ./meaning

fn is_blocked(welsh: Grammar, row: Settling, words: [Word], at: Size) -> Bool {
  if at == 0 or words[at].gap is not :space | :title { return false }
  previous = words[at - 1].candidates
  if previous.is_empty() { return row.unless_after_unknown }
  row.unless_after is some(blocker) and welsh.could_be(previous, blocker)
}

// Whether there's a next word, with only spaces before it. A title's gap may hide its dot.
fn runs_on(text: Str, words: [Word], at: Size) -> Bool {
  next = words.get(at + 1) else return false
  next.gap is :space or (next.gap is :title and text[words[at].span.end] != '.')
}

fn is_pronoun(welsh: Grammar, row: Settling, words: [Word], at: Size) -> Bool {
  is_last = at + 1 == words.size or words[at + 1].gap is :sentence_start | :sentence_end
  welsh.could_be(words[at].candidates, row.pronoun) and (is_last or not row.only_if_last)
}

fn applies(welsh: Grammar, row: Settling, text: Str, words: [Word], at: Size) -> Bool {
  claim result == meaning.settles(welsh, row, text, words, at)

  if not welsh.could_be_settled(words[at].candidates, row)
      or is_blocked(welsh, row, words, at)
      or not runs_on(text, words, at)
      or not welsh.could_be(words[at + 1].candidates, row.followed_by) {
    return false
  }

  for later in at + 2..words.size {
    if not runs_on(text, words, later - 1) { return false }
    if is_pronoun(welsh, row, words, later) { return true }
    across = row.across else return false
    if not welsh.could_be(words[later].candidates, across) { return false }
  }

  false
}

// The meaning that a pronoun gives the word at `at`. The first row that applies decides.
pub fn settled(welsh: Grammar, text: Str, words: [Word], at: Size) -> Text? {
  claim meaning.is_settled_as(welsh, text, words, at, result)

  // A guess never leaves a word with no way to be read.
  claim if result is some(given) {
    at < words.size
      and any candidate in words[at].candidates { meaning.has_meaning(welsh, candidate, given) }
  }

  welsh.settling.first_where(row => applies(welsh, row, text, words, at))?.meaning
}
