import ./choice { means }
import ./starter

fn summary(welsh: Grammar, text: Str, choices: [Choice] = []) -> List<Text> {
  offers(welsh, text, choices).map(word => {
    "{word.text}: {word.meanings.map(one => "{one.meaning} {one.verdict.name}").join("; ")}"
  })
}

test "a meaning isn't on offer if it takes more impossible pairs" {
  expect summary(starter.welsh, each("Dw i'n canu", "y munud", "", "camel")) == []
}

test "where every reading has an impossible pair, those with the fewest give the meanings" {
  expect summary(starter.welsh, "ei ddu") == ["ei: his ok; her ok"]
}

test "a meaning's verdict is the whole phrase's" {
  expect summary(starter.welsh, "ei brawd, fy cath") == ["ei: his wrong; her wrong"]
}

test "a choice for one word changes the verdicts that are shown for another" {
  expect summary(starter.welsh, "ei de") == ["ei: his ok; her ok", "de: south, right ok; tea ok"]
  expect summary(starter.welsh, "ei de", [means(3, "tea")]) == ["ei: his ok; her wrong"]
}

test "meanings are in the dictionary's order, even one that a spelling gives the word" {
  welsh = grammar.load(grammar.Sheets {
    tags: "tag\nfixed",
    words: "word,tags,meaning\nyn,fixed,in\nym,fixed,we are",
    rules: "after,across,word,letters,change,reason",
    impossible: "first,second",
    spellings: "word,before,letters,write,reason\n=yn,,m,ym,Why.",
  })

  expect summary(welsh, "ym") == ["ym: in ok; we are ok"]
}

// Most of these have several meanings.
type Sample =
  | ei
  | i
  | o
  | a
  | y
  | yn
  | na
  | dan
  | de
  | law
  | mam
  | gwaith
  | fawr
  | dal
  | cath
  | camel

test "a meaning on offer gets the verdict that was shown, whatever was chosen before" (
  samples: List<Sample>,
  picks: [u8; 3],
) {
  text = samples.first_items(20).map(sample => sample.name).join(" ")
  var choices = List<Choice>()
  for pick in picks {
    var on_offer = List<Choice>()
    for word in offers(starter.welsh, text, choices) {
      for outcome in word.meanings {
        choice = means(word.start, outcome.meaning)
        expect starter.checked(text, choices + [choice]).verdict == outcome.verdict
        on_offer.push(choice)
      }
    }

    if on_offer.is_empty() { break }
    choices.push(on_offer[pick % on_offer.size])
  }
}
