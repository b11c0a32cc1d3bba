// Names and titles.
import /src/letters { Mutation }
import /src/starter { checked, is_accepted, suggested, welsh }
import ./helpers { Separator, numbers, words_tagged }

test "Mam, Dad and every other name stay as they are where a name can stand" {
  name = each(Set.of(words_tagged("name") + ["Mam", "Dad"]).keys())
  for before in words_tagged("preposition pronoun has_subject be") + ["dyma", "dyna", "neu", "a"] {
    spelled = if before == "yn" and name.starts_with("M") { "ym" } else { before }
    expect suggested("{spelled} {name}") == []
  }
}

test "where a name can't stand, mam is corrected just as merch is" {
  others: List<Text> = ["Mae hi'n", "pa", "sut", "mor", "rhy", "go"]
  for before in words_tagged("article possessive before_noun") + numbers() + others {
    for initial in ["m", "f"] {
      like_merch = suggested("{before} {initial}erch")
      expect suggested("{before} {initial}am") == like_merch.map(text => text.replace("erch", "am"))
    }
  }
}

const titles: List<Text> = ["Mr", "Mrs", "Ms", "Dr", "dr", "MRS"]

test "no form of any word is checked after a title, with its dot or without it" {
  title = each(titles) + each("", ".")
  for sense in welsh.dictionary.senses {
    for mutation in Mutation.all {
      form = letters.mutate(sense.key, mutation)
      found = checked("Mae {title} {form}")

      // These aren't listed as they stand, so they can only be forms of cân, tân and môr.
      if form is "nghan" | "nhan" | "for" {
        expect found.suggestions == ["Mae {title} {form.replace("a", "â").replace("o", "ô")}"]
        continue
      }

      expect found.suggestions == [] and found.words.all(word => word.status is :unchecked)
    }
  }
}

// It can't be told that this is a quote, since Jones is unknown.
expect is_accepted("'Dr. Wyn Jones'")

test "a title's dot ends no sentence, and any mark after it means what it would by itself" {
  title = each(titles) + each("", ".")
  for separator in Separator.all {
    // It's the title's own dot, or one of several, which are a pause.
    is_dot = separator.written.starts_with(".")
    for name in ["", "Jones ", "Wyn ", "Tom "] {
      expect is_accepted("Beth mae {title}{separator.written}{name}yn wneud")
        == (is_dot or not separator.ends_sentence)
    }
  }
}
