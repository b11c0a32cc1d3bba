const words_csv = """
  word,tags,meaning
  cath,noun feminine,cat
  cathod,noun feminine plural,cats
  ci,noun,dog
  un,,one
  """

fn picked_by(text: Str) -> Text {
  known = dictionary.load("tag\nnoun\nfeminine\nplural", words_csv)
  pattern = parse(text, known)
  known.senses.filter(sense => pattern.matches(sense)).map(sense => sense.word).join(" ")
}

expect picked_by(" ") == "cath cathod ci un"
expect picked_by("feminine -plural or =UN") == "cath un"
expect picked_by("noun -=cath") == "cathod ci"

test "a pattern with a mistake in it is refused" {
  expect picked_by(each("nuon", "-", "=", "=cadair", "=gath", "noun or", "or")) fails BadRow { .. }
}
