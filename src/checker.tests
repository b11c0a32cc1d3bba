import ./drawn
import ./letters
import ./starter { checked, is_accepted, suggested, summaries }

test "a two-letter letter isn't changed as if it were its first half" {
  expect is_accepted(each("dy chwaer", "fy chwaer", "ei theatr", "dy ffrind"))
  expect summaries("dy llaw") == ["llaw wrong: hand, soft after dy (your), llaw > law"]
}

test "an unknown word is left alone, and so is a word that it may have changed" {
  report = checked("fy camel nghath")
  expect report.verdict == :ok
  expect report.unknown == [Unknown { text: "camel", start: 3, end: 8 }]
  expect summaries("fy camel nghath") == ["nghath unchecked: cat, nasal"]
}

test "a trigger doesn't reach past punctuation" {
  expect is_accepted(each("fy, cath", "Fy. Cath", "fy\ncath", "Bore da, blant!"))
  expect checked("Camel. Gath").verdict == :wrong
}

test "a heart isn't a word, or part of one" {
  expect is_accepted("❤\u{fe0f}Beth wyt ti'n wneud?")
  expect suggested("❤\u{fe0f}fy cath") == ["❤\u{fe0f}fy nghath"]
  expect checked("coffi ❤\u{fe0f}").unknown.is_empty()
}

test "a correction's place counts the bytes that were sent" {
  expect checked("🐈 ty\u{302}, fy\u{a0} cath").words[0].readings[0].corrections
    == [Correction { text: "cath", start: 16, end: 20, replacement: "nghath" }]
}

test "every place that's reported holds the text that's quoted" (
  words: List<drawn.Word>,
  noise: Text,
) {
  text = noise + drawn.phrase_of(words) + noise
  report = checked(text)
  for word in report.unknown { expect text[word.start..word.end] == word.text }
  for word in report.words {
    expect text[word.start..word.end] == word.text
    for reading in word.readings {
      if reading.trigger is some(trigger) {
        expect text[trigger.start..trigger.end] == trigger.text and trigger.end <= word.start
      }

      for correction in reading.corrections {
        expect text[correction.start..correction.end] == correction.text
        expect letters.key(correction.replacement) != letters.key(correction.text)
        expect report.unknown.all(
          other => other.end <= correction.start or other.start >= correction.end
        )
      }
    }
  }
}

test "a sense that can't come before the next word doesn't excuse it" {
  expect summaries("yn canu").is_empty()
  expect summaries("yn da") == ["da wrong: good, soft after yn (before a description), da > dda"]
  expect summaries("ci a cath") == ["cath wrong: cat, aspirate after a (and), cath > chath"]
  expect summaries("o Caerdydd")
    == ["Caerdydd wrong: Cardiff, soft after o (from, of), Caerdydd > Gaerdydd"]
}

test "where no senses fit together, the rest of the phrase is still checked" {
  expect summaries("fy ddu a fy cath")
    == ["ddu unchecked: black, soft", "cath wrong: cat, nasal after fy (my), cath > nghath"]
}
