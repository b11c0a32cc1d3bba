// Sut and newydd, which only soften one kind of word.
import /src/letters { Mutation }
import /src/starter { checked, welsh }
import ./helpers { can_change, expect_softened, senses_of, tagged }

// Each correction, and the trigger that's named for it.
fn places(text: Str) -> List<Text> {
  checked(text).words.flat_map(word => word.readings).flat_map(reading => {
    cause = reading.trigger.map(trigger => "{trigger.text} {trigger.start}..{trigger.end}")
    reading.corrections.map(wrong => "{wrong.start}..{wrong.end} after {cause else "nothing"}")
  })
}

expect places("Dw i newydd cael cinio") == ["12..16 after newydd 5..11"]
expect places("Sut car ydy e?") == ["4..7 after Sut 0..3"]

test "every verbnoun softens after newydd, whoever has just done it" {
  subject = each("Dw i", "Mae'r car", "Mae'r gath", "Mae Siân", "Mae'r camel")
  for verbnoun in tagged("verbnoun") { expect_softened("{subject} newydd", verbnoun) }
}

test "every noun that can change softens after sut" {
  before = each("Sut", "Dw i'n gweld sut")
  for noun in tagged("noun").filter(can_change) { expect_softened(before, noun) }
}

test "anything else is judged after sut as it is after pam" {
  for sense in welsh.dictionary.senses {
    for mutation in Mutation.all {
      form = letters.mutate(sense.key, mutation)
      senses = senses_of(form)
      if senses.any(other => other.tags.has("noun") and can_change(other)) { continue }
      expect checked("Sut {form}").words == checked("Pam {form}").words
    }
  }
}
