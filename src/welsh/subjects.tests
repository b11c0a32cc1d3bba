// How far a verb or a preposition reaches, across the words of a subject.
import /src/letters { Mutation }
import /src/starter { checked, is_accepted, suggested, welsh }
import ./helpers { radical_and_soft_forms, sense_of, senses_of, words_tagged }

test "a verb or a preposition reaches every word across yma, iawn and pwy as it does across bwy" {
  lead = each("Mae gan", "Mae gan y dyn tal", "Gwelodd y bachgen")
  between = each("yma ", "iawn", "pwy ")
  for word in words_tagged("noun verbnoun numeral before_noun") {
    for mutation in Mutation.all {
      form = letters.mutate(letters.key(word), mutation)
      senses = senses_of(form)

      // A noun reaches its adjectives across iawn alone.
      if between == "iawn" and senses.any(sense => sense.tags.has("adjective")) { continue }
      expect checked("{lead} {between} {form}").words == checked("{lead} bwy  {form}").words
    }
  }
}

const subjects: List<Text> = [
  "Dad",
  "Aberystwyth",
  "ein tad",
  "tri phlentyn",
  "unrhyw blentyn",
  "yr hen ddyn tal iawn",
  "y dyn hwn",
  "y ferch hon",
  "y plant hyn",
  "y dyn yma",
  "y dyn ma",
]

// Each subject, and each two that "and", "or" or "nor" can join.
fn joined_subjects() -> List<Text> {
  var all = copy subjects
  for first in subjects {
    all += ["a Dad", "a thad", "a'r ci", "ac athro", "neu Tom", "na Dewi"].map(
      second => "{first} {second}"
    )
    all += subjects.filter(second => second.starts_with("y")).map(second => "{first} ac {second}")
  }

  all
}

test "what softens after a short subject does so after any longer one" {
  lead = each("Mae gan", "Rhaid i", "Prynodd", "Gwelodd y ci a")
  for subject in joined_subjects() {
    // The lead has its own effect on the subject's first word.
    start = suggested("{lead} {subject}").first() else "{lead} {subject}"
    for word in ["gath", "gar", "fynd", "dri chi", "brif gar"] {
      expect suggested("{start} {word}") == []
    }
  }
}

test "the word straight after a conjunction is judged the same whether or not a verb reaches it" {
  conjunction = each(words_tagged("conjunction"))
  for form in radical_and_soft_forms() {
    expect is_accepted("Mae gen i gi {conjunction} {form}")
      == is_accepted("ci {conjunction} {form}")
  }
}

test "the two rules that reach across a whole phrase let the same words through" {
  [first, second] = welsh.rules.filter(
    rule => rule.across is some(across) and across.matches(sense_of("hwn"))
  ) else panic("there are two such rules")
  expect first.across == second.across
}
