// Finds the ways that are left to read each word, once the learner or a pronoun has said what it
// means.
import ./dictionary { Candidate }
import ./grammar { Grammar }
import ./intent { Intent }
import ./phrase { Gap, Span, Token }
import ./search { Word }
import ./settle { Written }

pub data Lookup { words: List<Word>, unknown: List<Span> }

pub fn tokens_of(welsh: Grammar, text: Str) -> List<Token> {
  phrase.split(text, word => welsh.dictionary.knows(word))
}

// Each choice names a different word, and any meaning is one that the word can have.
pub fn fits(welsh: Grammar, text: Str, meant: [Intent]) -> Bool {
  if meant.is_empty() { return true }
  tokens = tokens_of(welsh, text)
  for at, choice in meant {
    token = tokens.first_where(token => token.span.start == choice.start) else return false
    if meant[..at].any(earlier => earlier.start == choice.start) { return false }
    :meaning(wanted) = choice.wish else continue
    candidates = welsh.dictionary.candidates(token.span.text(text))
    if not candidates.any(candidate => welsh.sense(candidate).meaning == wanted) { return false }
  }

  true
}

fn written_words(welsh: Grammar, text: Str, meant: [Intent]) -> List<Written> {
  tokens_of(welsh, text).map(token => Written {
    span: token.span,
    gap: token.gap,
    candidates: if intent.wish_for(meant, token.span.start) is some(:leave) {
      []
    } else {
      welsh.dictionary.candidates(token.span.text(text))
    },
  })
}

// A pronoun only settles a word that the learner has said nothing about.
fn ways_left(
  welsh: Grammar,
  text: Str,
  meant: [Intent],
  written: [Written],
  at: Size,
) -> List<Candidate> {
  word = written[at]
  chosen: Text? = match intent.wish_for(meant, word.span.start) {
    some(:meaning(said)) => said
    some(:leave) => none
    none => settle.settled(welsh, text, written, at)
  }

  wanted = chosen else return word.candidates
  word.candidates.filter(candidate => welsh.sense(candidate).meaning == wanted)
}

pub fn look_up(welsh: Grammar, text: Str, meant: [Intent]) -> Lookup {
  spec all = written_words(welsh, text, meant)

  // No word is lost, and a known one may be read in each way that's left.
  claim every at, token in all {
    if ways_left(welsh, text, meant, all, at).is_empty() {
      result.unknown.has(token.span)
    } else {
      any word in result.words { word.span == token.span }
    }
  }

  claim every word in result.words {
    not word.candidates.is_empty() and any at, token in all {
      word.span == token.span and word.candidates == ways_left(welsh, text, meant, all, at)
    }
  }

  claim every word in result.words { welsh.dictionary.knows(word.span.text(text)) }
  claim every span in result.unknown {
    every word in result.words { word.span.end <= span.start or span.end <= word.span.start }
  }

  var words = List<Word>(), unknown = List<Span>(), skipped: Gap? = none
  tokens = written_words(welsh, text, meant)
  for at, token in tokens {
    invariant every later in tokens[at..] {
      every word in words { word.span.end <= later.span.start }
        and every span in unknown { span.end <= later.span.start }
    }

    candidates = ways_left(welsh, text, meant, tokens, at)
    gap = if skipped is some(earlier) { token.gap.after_skipping(earlier) } else { token.gap }
    if candidates.is_empty() {
      unknown.push(token.span)
    } else {
      words.push(Word { span: token.span, gap, candidates })
    }

    skipped = if candidates.is_empty() { gap } else { none }
  }

  Lookup { words, unknown }
}
