// Checks a phrase. The claims on `check` are most of what README.md calls proved.
part proofs/checker

import ./analysis { Analysis, analyze }
import ./choice { Choice }
import ./findings
import ./grammar { Grammar }
import ./lookup { tokens_of }
import ./meaning { ReadWord }
import ./phrase { Span }
import ./repair { Correction }
import ./report { Finding, Report, Unknown }
import ./suggestions

// The bytes that are quoted for an unknown word are at its place, and no known word overlaps it.
spec fn stands_apart(analysis: Analysis, unknown: Unknown) -> Bool {
  unknown.start < unknown.end <= analysis.text.size
    and unknown.text.bytes == analysis.text.bytes[unknown.start..unknown.end]
    and every word in analysis.words {
      word.span.end <= unknown.start or unknown.end <= word.span.start
    }
}

// A suggestion is the phrase with some of the report's corrections made, and no other change. Each
// unknown word is still there, moved only by the corrections that come before it.
spec fn is_faithful(text: Str, words: [Finding], unknown: [Unknown], suggestion: Str) -> Bool {
  opaque
  any made: [Correction] {
    repair.is_corrected(text, made, suggestion)
      and every correction in made {
        any word in words { word.lists(correction) }
      }
      and every word in unknown {
        appears_at(suggestion, word.text, repair.moved(word.start, made))
      }
  }
}

// No reading gives the word at `start` any other meaning, even as a trigger.
spec fn only_means(words: [Finding], start: Int, said: Str) -> Bool {
  opaque
  every word in words {
    every reading in word.readings {
      (word.start != start or reading.meaning == said)
        and if reading.trigger is some(trigger) and trigger.start == start {
          trigger.meaning == said
        }
    }
  }
}

// No correction overlaps the address.
spec fn spares(words: [Finding], address: Span) -> Bool {
  every word in words {
    every reading in word.readings {
      every correction in reading.corrections {
        correction.end <= address.start or address.end <= correction.start
      }
    }
  }
}

fn unknown_words(analysis: Analysis) -> List<Unknown> {
  analysis.unknown.map(span => Unknown {
    text: span.text(analysis.text),
    start: span.start,
    end: span.end,
  })
}

pub fn check(welsh: Grammar, text: Str, choices: [Choice] = []) -> Report {
  // A phrase is never marked wrong if one of its readings satisfies the rules.
  claim every reading: [ReadWord] {
    if meaning.satisfies_rules(welsh, analyze(welsh, text, choices).words, reading) {
      result.verdict is :ok and result.suggestions.is_empty()
    }
  }

  // And it's always marked wrong if it has no good reading.
  claim (result.verdict is :ok)
    == meaning.has_good_reading(welsh, analyze(welsh, text, choices).words)

  // A phrase is marked wrong just when the report has a correction for it.
  claim (result.verdict is :wrong) == any word in result.words { word.has_correction() }

  // Every correction points to its exact place, and never to an unknown word.
  claim every word in result.words {
    findings.are_well_placed(analyze(welsh, text, choices), word.readings)
  }

  // No correction touches an address.
  claim every address in phrase.addresses(text) { spares(result.words, address) }

  // What the learner is told to write never splits a two-letter letter, and putting back a
  // circumflex changes nothing else but the mutation.
  claim every word in result.words {
    findings.spells_well(welsh, analyze(welsh, text, choices), word)
  }

  // Each word that the dictionary lacks is listed as unknown, at its exact place.
  claim every unknown in result.unknown { stands_apart(analyze(welsh, text, choices), unknown) }
  claim every token in tokens_of(welsh, text) {
    welsh.dictionary.knows(token.span.text(text)) or any unknown in result.unknown {
      unknown.start == token.span.start and unknown.end == token.span.end
    }
  }

  // A suggestion differs from the phrase only at its corrections, and keeps each unknown word.
  claim every suggestion in result.suggestions {
    is_faithful(text, result.words, result.unknown, suggestion)
  }

  // A meaning that was chosen is never overruled.
  claim every choice in choices {
    if choice.kind is :meaning(said) { only_means(result.words, choice.start, said) }
  }

  // A word that's left is listed as unknown, and so by the claims above is never changed.
  claim every choice in choices {
    if choice.kind is :leave {
      any unknown in result.unknown { unknown.start == choice.start }
    }
  }

  analysis = analyze(welsh, text, choices)
  words = findings.of(welsh, analysis)
  prove every choice in choices {
    if choice.kind is :meaning(said) { only_means(words, choice.start, said) }
  } by {
    if choice.kind is :meaning(said) { keeps_meaning(welsh, analysis, words, choice.start, said) }
  }

  unknown = unknown_words(analysis)
  is_wrong = analysis.is_wrong()
  texts: List<Text> = if is_wrong { suggestions.of(welsh, analysis, words, choices) } else { [] }
  prove every suggestion in texts { is_faithful(text, words, unknown, suggestion) } by {
    suggestion_is_faithful(welsh, analysis, words, unknown, suggestion)
  }

  Report { verdict: if is_wrong { :wrong } else { :ok }, suggestions: texts, words, unknown }
}
