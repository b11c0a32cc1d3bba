// How the tutors pick out words, as in `feminine -plural or =un`.
import unicode
import ./dictionary { Dictionary, Sense }
import ./letters
import ./sheet { BadRow }

type Feature = tag(Text) | word(Text)
type Term { feature: Feature, is_wanted: Bool }

// A sense matches if it meets all the terms of any one alternative.
pub type Pattern { alternatives: List<List<Term>> }

fn Term.matches(self, sense: Sense) -> Bool {
  @is_wanted == match @feature {
    :tag(tag) => sense.tags.has(tag)
    :word(key) => sense.key == key
  }
}

// What a pattern means, for claims.
pub spec fn Pattern.picks(self, sense: Sense) -> Bool {
  opaque
  any terms in @alternatives {
    every term in terms {
      match term.feature {
        :tag(tag) => if term.is_wanted { sense.tags.has(tag) } else { not sense.tags.has(tag) }
        :word(key) => if term.is_wanted { sense.key == key } else { sense.key != key }
      }
    }
  }
}

pub fn Pattern.matches(self, sense: Sense) -> Bool {
  claim result == @picks(sense)

  @alternatives.any(terms => terms.all(term => term.matches(sense)))
}

fn parse_feature(text: Str, known: Dictionary) -> Feature fails BadRow {
  word = text.strip_prefix("=") else return :tag(dictionary.declared_tag(known.tags, text))
  key = letters.key(word)
  for candidate in known.candidates(key) {
    sense = known.senses[candidate.sense]
    if sense.key == key or letters.key(sense.word) == key { return :word(sense.key) }
  }

  fail BadRow { problem: "{word} isn't in words.csv" }
}

fn parse_term(text: Str, known: Dictionary) -> Term fails BadRow {
  Term {
    feature: parse_feature(text.trim_prefix("-"), known),
    is_wanted: not text.starts_with("-"),
  }
}

// A blank pattern matches every word.
pub fn parse(text: Str, known: Dictionary) -> Pattern fails BadRow {
  var alternatives: List<List<Term>> = [[]]
  for part in unicode.words(text) {
    if part == "or" {
      alternatives.push([])
    } else {
      alternatives[alternatives.size - 1].push(parse_term(part, known))
    }
  }

  if alternatives.size > 1 and alternatives.any(terms => terms.is_empty()) {
    fail BadRow { problem: "`or` needs something on each side" }
  }

  Pattern { alternatives }
}
