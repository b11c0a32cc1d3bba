import ./starter

// Judges the last of these words, reading each in its first sense. `gap` comes before them all.
fn judged(words: Str, gap: Gap = :sentence_start) -> Text {
  welsh = starter.welsh
  var context = sentence_start(welsh).past_gap(welsh, gap), answer = ""
  for word in words.words() {
    candidate = welsh.dictionary.candidates(word)[0]
    judgment = context.judge(welsh, candidate, none)
    answer = match judgment.cause {
      :rule(_) => "{judgment.mutation.name} by a rule"
      :nothing => "{judgment.mutation.name} by default"
      :impossible_pair => "impossible"
      :unknown | :title => "{judgment.mutation.name}, unchecked"
    }

    context = context.past_word(welsh, candidate, none)
  }

  answer
}

expect judged("gath") == "radical by default"
expect judged("fy cath") == "nasal by a rule"
expect judged("fy mam") == "radical by a rule"
expect judged("dyma dy") == "radical by default"
expect judged("fy dy") == "impossible"

test "gender decides after the article, and an exception comes before its rule" {
  expect judged("y cath") == "soft by a rule"
  expect judged(each("y gi", "y gathod", "y long", "y êm")) == "radical by a rule"
}

test "a word keeps any form that its rule allows" {
  expect judged("cath bach") == "radical by a rule"
  expect judged("cath fach") == "soft by a rule"
  expect judged("cath mach") == "soft by a rule"
}

test "a trigger reaches across the words that its rule names, and no others" {
  expect judged("cath fawr hapus du") == "soft by a rule"
  expect judged("cath hefyd ddu") == "radical by default"
}

test "a word isn't judged if an unknown word might have changed it" {
  expect judged("nghath", :other) == "nasal, unchecked"
  expect judged("fawr ddu", :other) == "soft, unchecked"
  expect judged("gath du", :other) == "soft by a rule"
  expect judged("êm", :other) == "radical by a rule"
}
