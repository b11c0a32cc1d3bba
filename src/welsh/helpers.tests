// Helpers for this folder's tests, which try the Welsh that comes with the server.
import /src/dictionary { Sense }
import /src/letters { Mutation }
import /src/starter { checked, suggested, welsh }

pub fn tagged(tag: Str) -> List<Sense> {
  welsh.dictionary.senses.filter(sense => sense.tags.has(tag))
}

pub fn words_tagged(tags: Str) -> List<Text> {
  tags.words().list().flat_map(tag => tagged(tag)).map(sense => sense.word)
}

pub fn sense_of(word: Str) -> Sense {
  welsh.dictionary.senses.first_where(sense => sense.word == word) else panic("there's no {word}")
}

// Each sense that a written word could have.
pub fn senses_of(form: Str) -> List<Sense> {
  welsh.dictionary.candidates(form).map(candidate => welsh.sense(candidate))
}

pub fn can_change(sense: Sense) -> Bool {
  not sense.is_fixed() and not sense.tags.has("unchanging")
}

// This leaves out the forms of can, which are listed one by one, and have tests of their own.
pub fn numbers() -> List<Text> {
  tagged("numeral").filter(can_change).map(number => number.word)
}

// Each listed word, as it is and softened.
pub fn radical_and_soft_forms() -> List<Text> {
  forms = welsh.dictionary.senses.flat_map(sense => [sense.key, letters.mutate(sense.key, :soft)])
  Set.of(forms).keys()
}

// What may be written between two words.
pub table Separator | written: Str | ends_sentence: Bool {
  space             | " "          | false
  comma             | ", "         | false
  line_break        | "\n"         | false
  quote             | "\" "        | false
  ellipsis          | "... "       | false
  full_stop         | ". "         | true
  question_mark     | "? "         | true
  exclamation       | "! "         | true
  two_marks         | "?! "        | true
  last_in_line      | ".\n"        | true
  last_in_quote     | "?\" "       | true
}

// Tries every form of a word between two texts. The `right` ones have to be accepted, and any other
// has to be corrected to the first of them, unless it could be a different word.
pub fn expect_forms(before: Str, sense: Sense, after: Str, right: [Mutation]) {
  right_forms = right.map(mutation => letters.mutate(sense.key, mutation))
  for mutation in Mutation.all {
    form = letters.mutate(sense.key, mutation)
    text = "{before}{form}{after}"
    suggestions = suggested(text)
    if right_forms.has(form) {
      expect suggestions == []
    } else if senses_of(form).all(other => other == sense) {
      expect suggestions == ["{before}{right_forms[0]}{after}"]
    }
  }
}

// Expects a word to soften after `before`, and the last word there to be named as the trigger.
pub fn expect_softened(before: Str, sense: Sense) {
  expect_forms("{before} ", sense, "", [:soft])
  soft = letters.mutate(sense.key, :soft)
  if soft == sense.key { return }
  finding = checked("{before} {soft}").words.last() else panic("it has changed")
  expect finding.readings.any(
    reading => reading.meaning == sense.meaning and reading.trigger?.end == before.size
  )
}

// Expects the chosen words to soften or stay after `before`, and every other word to be judged as
// it is after `plain`, which is of the same size.
pub fn expect_only_these_may_soften(before: Str, plain: Str, is_chosen: fn(Sense) -> Bool) {
  for sense in welsh.dictionary.senses {
    if is_chosen(sense) and can_change(sense) { expect_forms(before, sense, "", [:radical, :soft]) }
    for mutation in Mutation.all {
      form = letters.mutate(sense.key, mutation)
      senses = senses_of(form)
      if senses.any(other => is_chosen(other) and can_change(other)) { continue }
      expect checked(before + form).words == checked(plain + form).words
    }
  }
}
