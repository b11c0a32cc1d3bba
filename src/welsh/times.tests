// Words that say when, and the words around them.
import /src/letters { Mutation }
import /src/starter { is_accepted, suggested, welsh }
import ./helpers {
  can_change, expect_forms, expect_only_these_may_soften, radical_and_soft_forms, sense_of, tagged,
  words_tagged,
}

test "awr, munud and diwrnod are accepted just where older units of their gender are" {
  (unit, models) = each(("awr", "wythnos"), ("munud", "mis blwyddyn"), ("diwrnod", "dydd"))
  after = each("", " coch", " goch")
  for before in welsh.dictionary.senses {
    if unit == "diwrnod" and before.word is "pum" | "saith" | "wyth" | "naw" | "deg" | "can" {
      continue
    }

    for form, mutations in Mutation.all.group_by(mutation => letters.mutate(unit, mutation)) {
      like_it = models.words()
        .list()
        .flat_map(model => mutations.map(mutation => letters.mutate(model, mutation)))
      expect is_accepted("{before.word} {form}{after}")
        == like_it.any(other => is_accepted("{before.word} {other}{after}"))
    }
  }
}

test "eiliad has either gender, and is otherwise accepted just where awr is" {
  after = each("", " coch", " goch")
  for before in radical_and_soft_forms() {
    for h in ["", "h"] {
      expect is_accepted("{before} {h}eiliad{after}") == is_accepted("{before} {h}awr")
    }
  }
}

const periods = "bore prynhawn dydd mis blwyddyn"
const words_for_which_period = "ma 'ma yma fory yfory ddoe nesaf diwethaf"
const weekdays = "Llun Mawrth Mercher Iau Gwener Sadwrn Sul"

test "after any pronoun, a period may stay as it is before just the words that say when" {
  pronoun = each(words_tagged("pronoun"))
  for next in "{words_for_which_period} {weekdays} hir yna heno camel".words() {
    says_when = words_for_which_period.words().has(next)
      or (weekdays.words().has(next) and pronoun is not "i" | "o")
    for noun in "{periods} diwrnod tad dim".words() {
      may_stay = says_when and periods.words().has(noun)
      right: List<Mutation> = if may_stay { [:soft, :radical] } else { [:soft] }
      written = if noun == "blwyddyn" and next == "diwethaf" { "ddiwethaf" } else { next }
      expect_forms("Dych {pronoun} ", sense_of(noun), " {written}", right)
    }
  }
}

// These may hide a trigger, as in "rhaid i'r dyn ma fynd", or be other words, as llun and iau are.
test "what may soften or stay after an unknown word may do so after ma, fory or a weekday" {
  word = each("ma 'ma fory {weekdays}".words().map(word => "{word}"))
  between = each("", "hir ", "bob amser ", "ei hun ")
  for form in radical_and_soft_forms() {
    if is_accepted("y ci camel {between}{form}") {
      expect suggested("y ci {word} {between}{form}") == []
    }
  }
}

test "every noun may soften after these adverbs, and no other word" {
  adverb = each("hefyd", "yma", "yno", "ddoe", "heddiw", "heno", "yfory")
  before = "Mae {adverb.pad_end(6)} "
  expect_only_these_may_soften(before, "Mae nawr   ", sense => sense.tags.has("noun"))
}

test "every noun may soften after ma or fory, and none after an adverb that has no such rule" {
  for noun in tagged("noun").filter(can_change) {
    for adverb in ["ma", "'ma", "fory"] {
      expect_forms("Mae {adverb} ", noun, "", [:radical, :soft])
    }

    if not noun.tags.has("adverbial") { expect_forms("Mae nawr ", noun, "", [:radical]) }
  }
}
