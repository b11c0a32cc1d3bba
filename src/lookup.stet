// Finds the ways that are left to read each word, once the learner has said what they meant.
import ./dictionary { Candidate }
import ./grammar { Grammar }
import ./intent { Intent }
import ./phrase { Gap, Span, Token }
import ./search { Word }

pub data Lookup { words: List<Word>, unknown: List<Span> }

pub fn tokens_of(welsh: Grammar, text: Str) -> List<Token> {
  phrase.split(text, word => welsh.dictionary.knows(word))
}

// Each choice names a different word, and any meaning is one that the word can have.
pub fn fits(welsh: Grammar, text: Str, meant: [Intent]) -> Bool {
  if meant.is_empty() { return true }
  tokens = tokens_of(welsh, text)
  for at, choice in meant {
    token = tokens.first_where(token => token.span.start == choice.start) else return false
    if meant[..at].any(earlier => earlier.start == choice.start) { return false }
    :meaning(wanted) = choice.wish else continue
    candidates = welsh.dictionary.candidates(token.span.text(text))
    if not candidates.any(candidate => welsh.sense(candidate).meaning == wanted) { return false }
  }

  true
}

// There are none for a word that's unknown, or that the learner leaves.
fn ways_left(welsh: Grammar, text: Str, meant: [Intent], token: Token) -> List<Candidate> {
  candidates = welsh.dictionary.candidates(token.span.text(text))
  match intent.wish_for(meant, token.span.start) {
    none => candidates
    some(:meaning(wanted)) =>
      candidates.filter(candidate => welsh.sense(candidate).meaning == wanted)
    some(:leave) => []
  }
}

pub fn look_up(welsh: Grammar, text: Str, meant: [Intent]) -> Lookup {
  // No word is lost, and a known one may be read in each way that's left.
  claim every token in tokens_of(welsh, text) {
    if ways_left(welsh, text, meant, token).is_empty() {
      result.unknown.has(token.span)
    } else {
      any word in result.words { word.span == token.span }
    }
  }

  claim every word in result.words {
    not word.candidates.is_empty() and any token in tokens_of(welsh, text) {
      word.span == token.span and word.candidates == ways_left(welsh, text, meant, token)
    }
  }

  claim every word in result.words { welsh.dictionary.knows(word.span.text(text)) }
  claim every span in result.unknown {
    every word in result.words { word.span.end <= span.start or span.end <= word.span.start }
  }

  var words = List<Word>(), unknown = List<Span>(), skipped: Gap? = none
  tokens = tokens_of(welsh, text)
  for at, token in tokens {
    invariant every later in tokens[at..] {
      every word in words { word.span.end <= later.span.start }
        and every span in unknown { span.end <= later.span.start }
    }

    candidates = ways_left(welsh, text, meant, token)
    gap = if skipped is some(earlier) { token.gap.after_skipping(earlier) } else { token.gap }
    if candidates.is_empty() {
      unknown.push(token.span)
    } else {
      words.push(Word { span: token.span, gap, candidates })
    }

    skipped = if candidates.is_empty() { gap } else { none }
  }

  Lookup { words, unknown }
}
