// Follows each correction from the search's steps to the findings and the suggestions.
part of report

// The words are in the order that they were written, and each step reads its word as a candidate.
spec fn Analysis.is_aligned(self) -> Bool {
  @layers.size == @words.size
    and every at in 1..@words.size { @words[at - 1].span.end <= @words[at].span.start }
    and every at, steps in @layers {
      every step in steps { @words[at].candidates.has(step.candidate) }
    }
}

// One of the best readings makes this correction, for the word at `at`.
spec fn Analysis.proposes_at(self, welsh: Grammar, at: Int, correction: Correction) -> Bool {
  0 <= at < @layers.size and any step in @layers[at] {
    @corrections(welsh, at, step) returns _ and @corrections(welsh, at, step).has(correction)
  }
}

spec fn Analysis.proposes(self, welsh: Grammar, correction: Correction) -> Bool {
  opaque
  @is_on_known_word(correction)
    and any at in 0..@layers.size { @proposes_at(welsh, at, correction) }
}

spec fn Analysis.are_sound(self, welsh: Grammar, repairs: [Repair]) -> Bool {
  every one in repairs {
    one.is_of(@text) and every correction in one.made { @proposes(welsh, correction) }
  }
}

spec fn Analysis.suggests(self, welsh: Grammar, suggestion: Str) -> Bool {
  opaque
  any made: [Correction] {
    repair.is_corrected(@text, made, suggestion)
      and every correction in made { @proposes(welsh, correction) }
  }
}

spec fn Analysis.is_covered_by(self, welsh: Grammar, words: [Finding], count: Int) -> Bool {
  every at in 0..count {
    every correction: Correction {
      if @proposes_at(welsh, at, correction) {
        any word in words { word.lists(correction) }
      }
    }
  }
}

proof fn suggestion_is_faithful(
  welsh: Grammar,
  analysis: Analysis,
  words: [Finding],
  unknown: [Unknown],
  suggestion: Str,
) {
  require analysis.suggests(welsh, suggestion)
  require analysis.is_covered_by(welsh, words, analysis.layers.size)
  require every word in unknown { analysis.stands_apart(word) }

  claim is_faithful(analysis.text, words, unknown, suggestion)
  prove every made: [Correction] {
    if repair.is_corrected(analysis.text, made, suggestion)
        and every correction in made { analysis.proposes(welsh, correction) } {
      is_faithful(analysis.text, words, unknown, suggestion)
    }
  } by {
    prove every word in unknown {
      appears_at(suggestion, word.text, repair.moved(word.start, made))
    } by {
      repair.keeps_untouched(analysis.text, made, suggestion, word.start, word.end)
    }
  }
}

proof fn keeps_meaning(
  welsh: Grammar,
  analysis: Analysis,
  words: [Finding],
  start: Int,
  said: Str,
) {
  require every word in words {
    every reading in word.readings { analysis.allows(welsh, word.start, reading) }
  }

  require every word in analysis.words {
    if word.span.start == start {
      every candidate in word.candidates { meaning.has_meaning(welsh, candidate, said) }
    }
  }

  claim only_means(words, start, said)
}
