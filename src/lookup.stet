// Finds the ways that are left to read each word, once the learner or a pronoun has said what it
// means.
import ./choice { Choice, chosen_at }
import ./dictionary { Candidate }
import ./grammar { Grammar }
import ./meaning
import ./phrase { Gap, Span, Token }
import ./settle

// A word of the phrase, and its ways to be read. It has none if it's unknown or in an address, or
// if the learner leaves it.
pub data Word { span: Span, gap: Gap, candidates: List<Candidate> }

// `words` has just the known words, with the ways that are left to read them. A gap there covers
// any unknown words that come just before it, and is then never :space.
pub data Lookup { words: List<Word>, unknown: List<Span> }

pub fn tokens_of(welsh: Grammar, text: Str) -> List<Token> { phrase.split(text, welsh.dictionary) }

// The word is unknown whatever the dictionary says.
spec fn is_set_aside(text: Str, choices: [Choice], span: Span) -> Bool {
  chosen_at(choices, span.start) is some(:leave) or span.touches_any(phrase.addresses(text))
}

// Every word of the phrase, with what the dictionary has for its spelling.
fn words_without_lookalikes(welsh: Grammar, text: Str, choices: [Choice]) -> List<Word> {
  claim result.size == tokens_of(welsh, text).size and every at, token in tokens_of(welsh, text) {
    result[at].span == token.span
      and result[at].gap == token.gap
      and if is_set_aside(text, choices, token.span) {
        result[at].candidates.is_empty()
      } else {
        result[at].candidates == welsh.dictionary.candidates(token.span.text(text))
      }
  }

  addresses = phrase.addresses(text)
  tokens_of(welsh, text).map(token => Word {
    span: token.span,
    gap: token.gap,
    candidates: if chosen_at(choices, token.span.start) is some(:leave)
        or token.span.touches_any(addresses) {
      []
    } else {
      welsh.dictionary.candidates(token.span.text(text))
    },
  })
}

// The other ways to read the known word at `at`, where circumflex.csv has them, as in "ei dy".
fn lookalikes(welsh: Grammar, text: Str, words: [Word], at: Size) -> List<Candidate> {
  word = words[at]
  if at == 0 or word.gap is not :space or word.candidates.is_empty() { return [] }
  welsh.dictionary.lookalikes(word.span.text(text)).filter(
    candidate => welsh.circumflex_for(candidate).even_if_known_after is some(previous)
      and welsh.could_be(words[at - 1].candidates, previous)
  )
}

// Every word of the phrase, with all its ways to be read before a meaning is chosen or settled.
fn words_with_lookalikes(welsh: Grammar, text: Str, choices: [Choice]) -> List<Word> {
  spec plain = words_without_lookalikes(welsh, text, choices)
  claim result.size == plain.size and every at, word in plain {
    result[at].span == word.span
      and result[at].gap == word.gap
      and result[at].candidates == word.candidates + lookalikes(welsh, text, plain, at)
  }

  words = words_without_lookalikes(welsh, text, choices)
  List.filled_by(words.size, at => Word {
    ..words[at],
    candidates: words[at].candidates + lookalikes(welsh, text, words, at),
  })
}

// The choice names a word, and any meaning is one that the word can have.
spec fn is_possible(welsh: Grammar, words: [Word], choice: Choice) -> Bool {
  any word in words {
    word.span.start == choice.start
      and if choice.kind is :meaning(wanted) {
        any candidate in word.candidates { meaning.has_meaning(welsh, candidate, wanted) }
      }
  }
}

pub fn fits(welsh: Grammar, text: Str, choices: [Choice]) -> Bool {
  claim result == every at, choice in choices {
    is_possible(welsh, words_with_lookalikes(welsh, text, choices), choice)
      and every earlier in 0..at { choices[earlier].start != choice.start }
  }

  if choices.is_empty() { return true }
  words = words_with_lookalikes(welsh, text, choices)
  for at, choice in choices {
    word = words.first_where(word => word.span.start == choice.start) else return false
    if choices[..at].any(earlier => earlier.start == choice.start) { return false }
    :meaning(wanted) = choice.kind else continue
    if not word.candidates.any(candidate => welsh.sense(candidate).meaning == wanted) {
      return false
    }
  }

  true
}

fn with_meaning(welsh: Grammar, candidates: [Candidate], wanted: Str) -> List<Candidate> {
  claim every candidate in result {
    candidates.has(candidate) and meaning.has_meaning(welsh, candidate, wanted)
  }

  claim every candidate in candidates {
    if meaning.has_meaning(welsh, candidate, wanted) { result.has(candidate) }
  }

  candidates.filter(candidate => welsh.sense(candidate).meaning == wanted)
}

// A pronoun only settles a word that the learner has said nothing about.
fn ways_left(
  welsh: Grammar,
  text: Str,
  choices: [Choice],
  written: [Word],
  at: Size,
) -> List<Candidate> {
  claim every candidate: Candidate {
    result.has(candidate)
      == (written[at].candidates.has(candidate)
        and match chosen_at(choices, written[at].span.start) {
          some(:meaning(said)) => meaning.has_meaning(welsh, candidate, said)
          some(:leave) => false
          none => if settle.settled(welsh, text, written, at) is some(given) {
            meaning.has_meaning(welsh, candidate, given)
          }
        })
  }

  word = written[at]
  chosen: Text? = match chosen_at(choices, word.span.start) {
    some(:meaning(said)) => said
    some(:leave) => return []
    none => settle.settled(welsh, text, written, at)
  }

  wanted = chosen else return word.candidates
  with_meaning(welsh, word.candidates, wanted)
}

pub spec fn Lookup.obeys(self, welsh: Grammar, choice: Choice) -> Bool {
  :meaning(said) = choice.kind else return any span in @unknown { span.start == choice.start }
  every word in @words {
    if word.span.start == choice.start {
      every candidate in word.candidates { meaning.has_meaning(welsh, candidate, said) }
    }
  }
}

pub fn look_up(welsh: Grammar, text: Str, choices: [Choice]) -> Lookup {
  require fits(welsh, text, choices)

  spec all = words_with_lookalikes(welsh, text, choices)

  // No word is lost, and a known one may be read in each way that's left.
  claim every at, token in all {
    if ways_left(welsh, text, choices, all, at).is_empty() {
      result.unknown.has(token.span)
    } else {
      any word in result.words { word.span == token.span }
    }
  }

  claim every word in result.words {
    not word.candidates.is_empty() and any at, token in all {
      word.span == token.span and word.candidates == ways_left(welsh, text, choices, all, at)
    }
  }

  // A word is unknown if the dictionary lacks it, the learner leaves it or it's in an address, and
  // is otherwise checked.
  claim every token in tokens_of(welsh, text) {
    if not welsh.dictionary.knows(token.span.text(text))
        or is_set_aside(text, choices, token.span) {
      result.unknown.has(token.span)
    } else {
      any word in result.words { word.span == token.span }
    }
  }

  claim every choice in choices { result.obeys(welsh, choice) }
  claim every word in result.words { welsh.dictionary.knows(word.span.text(text)) }
  claim every word in result.words { not word.span.touches_any(phrase.addresses(text)) }
  claim every span in result.unknown {
    every word in result.words { word.span.end <= span.start or span.end <= word.span.start }
  }

  var words = List<Word>(), unknown = List<Span>(), skipped: Gap? = none
  tokens = words_with_lookalikes(welsh, text, choices)
  prove every choice in choices { chosen_at(choices, choice.start) == choice.kind }
  for at, token in tokens {
    invariant every later in tokens[at..] {
      every word in words { word.span.end <= later.span.start }
        and every span in unknown { span.end <= later.span.start }
    }

    invariant every done in tokens[..at] {
      if done.candidates.is_empty() {
        unknown.has(done.span)
      } else {
        any word in words { word.span == done.span }
      }
    }

    invariant every word in words {
      if chosen_at(choices, word.span.start) is some(:meaning(said)) {
        every candidate in word.candidates { meaning.has_meaning(welsh, candidate, said) }
      }
    }

    candidates = ways_left(welsh, text, choices, tokens, at)
    prove candidates.is_empty() == token.candidates.is_empty()
    gap = if skipped is some(earlier) { token.gap.after_skipping(earlier) } else { token.gap }
    if candidates.is_empty() {
      unknown.push(token.span)
    } else {
      words.push(Word { span: token.span, gap, candidates })
    }

    skipped = if candidates.is_empty() { gap } else { none }
  }

  Lookup { words, unknown }
}
