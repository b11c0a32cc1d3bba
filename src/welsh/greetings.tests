// Thanks, greetings and other things that are said to someone.
import /src/letters { Mutation }
import /src/starter { is_accepted, welsh }
import ./helpers {
  can_change, expect_forms, expect_only_these_may_soften, senses_of, tagged, words_tagged,
}

// Only a pronoun can follow dych, so chi isn't taken for a form of ci.
test "after any pronoun diolch may stay as it is, and any other noun still has to soften" {
  pronoun = each(words_tagged("pronoun"))
  for noun in tagged("noun").filter(can_change) {
    if pronoun is "i" | "o" and noun.tags.has("place") { continue }  // They're then prepositions.
    right: List<Mutation> = if noun.word == "diolch" { [:soft, :radical] } else { [:soft] }
    expect_forms("Dych {pronoun} ", noun, "", right)
  }
}

// Drws is only a noun, and dysgu is only a verbnoun.
test "after any word, diolch has the forms of a noun and of a verbnoun, and no others" {
  lead = each("", "Rhaid i ", "Beth mae hi'n ")
  for before in welsh.dictionary.senses {
    senses = senses_of(before.word)
    if senses.any(sense => sense.tags.has("pronoun")) { continue }  // The test above has these.
    is_only_noun = senses.any(sense => sense.tags.has("article") or sense.tags.has("before_noun"))
    for initial in ["d", "dd", "n"] {
      text = "{lead}{before.word} {initial}"
      expect is_accepted("{text}iolch")
        == (is_accepted("{text}rws") or (is_accepted("{text}ysgu") and not is_only_noun))
    }
  }
}

test "every plural noun may soften after da or iawn, and no other word" {
  (before, plain) = each(("Bore da ", "Bore du "), ("Da iawn ", "Da nawr "))
  expect_only_these_may_soften(before, plain, sense => sense.tags.has("plural"))
}

test "parod may soften at the start of any sentence, and no other adjective" {
  before = each("", "Da iawn. ", "Camel! ", "Beth? ")
  for adjective in tagged("adjective") {
    right: List<Mutation> = if adjective.word == "parod" { [:radical, :soft] } else { [:radical] }
    expect_forms(before, adjective, "?", right)
    expect_forms("{before}Bwyd ", adjective, "?", [:radical])
  }
}
