// Apostrophes, quotes and titles' dots, as they bear on a whole phrase.
import ./checker
import ./report { Verdict }
import ./starter { is_accepted, suggested, summaries }
import ./tutor

test "a single quote doesn't hide the word that it opens" {
  expect is_accepted("‘Beth wyt ti’n wneud?’")
  expect suggested("'fy cath'") == ["'fy nghath'"]
}

test "an accent key or a backtick that's typed for an apostrophe is taken for one" {
  expect summaries(each("a´i chath", "a`i chath"))[0].starts_with("chath right")
  expect suggested("Dw i´n ddysgu") == ["Dw i´n dysgu"]
}

test "an apostrophe doesn't close a quote after a word that's listed with one" {
  (listed, verdict) = each(("adre", Verdict.wrong), ("adre'", Verdict.ok), ("adre’", Verdict.ok))
  welsh = tutor.welsh_of("di,fixed,you\nmynd,,to go\n{listed},fixed,home", "=di,,,,soft,Why.", "")
  expect checker.check(welsh, each("'di mynd adre'", "’di mynd ADRE’")).verdict == verdict
}

test "a pattern may name such a word with its apostrophe or without it" {
  welsh = tutor.welsh_of("tre',,town\nmawr,,big", "={each("tre", "tre'")},,,,soft,Why.", "")
  expect checker.check(welsh, "tre mawr").suggestions == ["tre fawr"]
}

test "a tutor's word is a title just when it's listed with a dot, and then in each of its forms" {
  (listed, verdict) = each(("Parch.", Verdict.ok), ("Parch", Verdict.wrong))
  welsh = tutor.welsh_of("y,fixed,the\n{listed},,Reverend\ngwyn,,white", "=y,,,,soft,Why.", "")
  expect checker.check(welsh, each("Parch. Wyn", "Parch Wyn", "y Barch. Wyn")).verdict == verdict
  expect checker.check(welsh, "Dr. Wyn").suggestions == ["Dr. Gwyn"]
}
