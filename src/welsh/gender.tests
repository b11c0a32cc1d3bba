// A noun's gender, and the adjectives that agree with it.
import /src/dictionary { Sense }
import /src/letters { Mutation }
import /src/starter { checked, is_accepted, suggested, welsh }
import ./helpers { can_change, senses_of, tagged }

// Each line has a noun of either gender, and then a masculine and a feminine one that soften as it
// does and have its other tags.
const either_gender = """
  de drws desg
  ffrind nod siop
  gwaith gwin gwlad
  """

test "a noun of either gender is accepted wherever a masculine or a feminine one is" {
  nouns = each(either_gender.lines()).words().map(word => "{word}")
  for before in welsh.dictionary.senses {
    for mutation in [Mutation.radical, :soft] {
      for after in ["", " coch", " goch"] {
        texts = nouns.map(noun => "{before.word} {letters.mutate(noun, mutation)}{after}")
        if texts[1..].any(text => is_accepted(text)) { expect is_accepted(texts[0]) }
      }
    }
  }
}

test "an iawn among a noun's adjectives makes no difference to those after it" {
  before = each("cath fach", "cath fawr hir", "ci bach", "cathod mawr", "cath", "nos Sul hir")
  between = each(" ", " oer ")
  for adjective in tagged("adjective") {
    for mutation in Mutation.all {
      form = letters.mutate(adjective.key, mutation)
      senses = senses_of(form)
      if not senses.all(sense => sense.tags.has("adjective")) { continue }
      without = suggested("{before}{between}{form}")
      expect suggested("{before} iawn{between}{form}")
        == without.map(text => "{before} iawn{text[before.size..]}")
    }
  }
}

fn is_feminine(sense: Sense) -> Bool { sense.tags.has("feminine") and not sense.tags.has("plural") }

test "after a feminine noun and a word that describes it, an adjective may agree with either" {
  (before, after) = each(("ystafell ", " "), ("y gath fach ", " "), ("siop ", " hir iawn "))
  for second in tagged("noun") + tagged("verbnoun") {
    described = before
      + if can_change(second) { letters.mutate(second.key, :soft) } else { second.key }
    expect is_accepted("{described}{after}goch") and is_accepted("{described}{after}fach")
    if not is_feminine(second) { expect is_accepted("{described}{after}coch") }
  }
}

test "that's so for every feminine singular noun but a name, and for no other noun" {
  for first in tagged("noun") {
    // A weekday or a title may hide a trigger.
    if first.tags.has("weekday") or first.word.ends_with(".") { continue }
    senses = senses_of(first.word)
    expect is_accepted("{first.word} afal goch") == senses.any(
      one => is_feminine(one) and not one.tags.has("name") and not one.tags.has("place")
    )
  }
}

test "a mark or a first noun may excuse an adjective, but a feminine second noun decides it" {
  found = checked("Helo, bore dda")
  expect found.verdict == :ok
  expect found.words.map(word => (word.text, word.status)) == [("dda", :unchecked)]
  expect is_accepted("Mae gan y ferch gi ddu")
  expect suggested("bwrdd cegin mawr") == ["bwrdd cegin fawr"]
  expect suggested("Mae gan y dyn gath du") == ["Mae gan y dyn gath ddu"]
}
