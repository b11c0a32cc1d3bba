// Follows each correction from the search's steps to the findings and the suggestions.
part of checker

proof fn suggestion_is_faithful(
  welsh: Grammar,
  analysis: Analysis,
  words: [Finding],
  unknown: [Unknown],
  suggestion: Str,
) {
  require suggestions.suggests(welsh, analysis, suggestion)
  require findings.is_covered_by(welsh, analysis, words, analysis.layers.size)
  require every word in unknown { stands_apart(analysis, word) }

  claim is_faithful(analysis.text, words, unknown, suggestion)
  prove every made: [Correction] {
    if repair.is_corrected(analysis.text, made, suggestion)
        and every correction in made { analysis.proposes(welsh, correction) } {
      is_faithful(analysis.text, words, unknown, suggestion)
    }
  } by {
    prove every word in unknown {
      appears_at(suggestion, word.text, repair.moved(word.start, made))
    } by {
      repair.keeps_untouched(analysis.text, made, suggestion, word.start, word.end)
    }
  }
}

proof fn keeps_meaning(
  welsh: Grammar,
  analysis: Analysis,
  words: [Finding],
  start: Int,
  said: Str,
) {
  require every word in words {
    every reading in word.readings { findings.allows(welsh, analysis, word.start, reading) }
  }

  require every word in analysis.words {
    if word.span.start == start {
      every candidate in word.candidates { meaning.has_meaning(welsh, candidate, said) }
    }
  }

  claim only_means(words, start, said)
}
