// Question words, and the verbnouns that may soften for them.
import /src/letters { Mutation }
import /src/report
import /src/starter { checked, suggested, welsh }
import ./helpers { Separator, expect_forms, expect_only_these_may_soften, senses_of, tagged }

const question_words = "beth be pwy bwy phwy pa ba pha mha faint"

test "the question word is named as the trigger of its verbnoun" {
  [word] = checked("Beth wyt ti'n wneud?").words else panic("one word has changed")
  expect word.text == "wneud" and word.start == 14 and word.end == 19 and word.status == :right
  expect word.readings.map(reading => reading.trigger)
    == [some(report.Trigger { text: "Beth", start: 0, end: 4, meaning: "what" })]
}

test "a changed question word is named as it was written" {
  [word] = checked("A phwy wyt ti'n weld?").words else panic("one word has changed")
  expect word.text == "weld" and word.start == 16 and word.end == 20 and word.status == :right
  expect word.readings.map(reading => reading.trigger)
    == [some(report.Trigger { text: "phwy", start: 2, end: 6, meaning: "who" })]
}

test "in a question, every verbnoun may soften after yn, wedi or another verbnoun" {
  question = each(question_words.words().list())
  lead = each("wyt ti'n", "mae dy dad yn", "mae'r camel wedi", "wyt ti'n hoffi")
  for verbnoun in tagged("verbnoun") {
    expect_forms("{question} {lead} ", verbnoun, "?", [:radical, :soft])
  }
}

test "straight after what, who or how much, every verbnoun may soften, and no other word" {
  question = each("be", "beth", "pwy", "bwy", "phwy", "faint").pad_end(6)
  expect_only_these_may_soften(
    question,
    "nawr  ",
    sense => sense.tags.has("verbnoun") and sense.word != "bod",
  )
}

test "a question word changes nothing but those verbnouns" {
  lead = each("wyt ti'n", "wyt ti wedi", "wyt ti'n hoffi", "wyt ti cyn", "wyt ti am", "mae")
  for sense in welsh.dictionary.senses {
    for mutation in Mutation.all {
      form = letters.mutate(sense.key, mutation)
      senses = senses_of(form)
      if lead is not "wyt ti cyn" | "wyt ti am" | "mae"
          and senses.any(other => other.tags.has("verbnoun")) {
        continue
      }

      expect checked("Pwy {lead} {form}").words == checked("Ble {lead} {form}").words
    }
  }
}

test "a changed question word is judged as the plain one is, before and after every word" {
  (changed, plain) =
    each(("bwy", "pwy"), ("phwy", "pwy"), ("ba", "pa"), ("pha", "pa"), ("mha", "pa"))
  for sense in welsh.dictionary.senses {
    for mutation in Mutation.all {
      form = letters.mutate(sense.key, mutation)
      for text in ["# {form}", "{form} #", "a # wyt ti'n {form}"] {
        like_plain = suggested(text.replace("#", plain))
        expect suggested(text.replace("#", changed))
          == like_plain.map(other => "{" {other} ".replace(" {plain} ", " {changed} ").trim()}")
      }
    }
  }
}

// Camel isn't a known word.
type Earlier =
  | beth
  | be
  | pwy
  | bwy
  | phwy
  | pa
  | ba
  | pha
  | mha
  | faint
  | sy
  | sydd
  | ble
  | cath
  | camel

// Works out from the pieces alone which question word, if any, lets the verbnoun soften.
fn expect_question_decides(pieces: [(Earlier, Separator)]) {
  var text = "", asked_at: Int? = none
  for (word, separator) in pieces {
    if question_words.words().has(word.name) { asked_at = text.size }
    if word is :sy | :sydd or separator.ends_sentence { asked_at = none }
    text.add("{word.name}{separator.written}")
  }

  finding = checked("{text}mae hi'n wneud").words.last() else panic("wneud has changed")
  if asked_at is none {
    expect finding.status == :wrong
  } else {
    expect finding.status == :right
    expect finding.readings.map(reading => reading.trigger?.start) == [asked_at]
  }
}

test "a verbnoun softens for the nearest question word in its sentence, unless sy follows that" {
  first = (each(Earlier.all), each(Separator.all))
  for word in Earlier.all {
    for separator in Separator.all { expect_question_decides([first, (word, separator)]) }
  }
}

test "a question word counts however much comes between" (pieces: List<(Earlier, Separator)>) {
  expect_question_decides(pieces)
}
