// A trigger's spelling suits the word after it, by the tutors' spellings.csv.
import ./checker
import ./starter { is_accepted, suggested, summaries }

test "a trigger is respelled to suit the word's new first letter" {
  expect summaries("yn Caerdydd")
    == ["Caerdydd wrong: Cardiff, nasal after yn (in), yn > yng, Caerdydd > Nghaerdydd"]
  expect summaries("Yn Mangor") == ["Mangor wrong: Bangor, nasal after Yn (in), Yn > Ym"]
  expect summaries("Y GARDD") == ["GARDD wrong: garden, soft after Y (the), Y > YR, GARDD > ARDD"]
  expect summaries("y gwlad") == ["gwlad wrong: country, soft after y (the), gwlad > wlad"]
  expect is_accepted(each("yng Nghymru", "ym Machynlleth", "yn Nolgellau", "yr wythnos"))
}

test "a respelled trigger keeps its own capitals, whatever the next word's are" {
  (text, suggestion) = each(
    ("YN Bangor", "YM Mangor"),
    ("Yn BANGOR", "Ym MANGOR"),
    ("yn BANGOR", "ym MANGOR"),
    ("Y Gardd", "Yr Ardd"),
  )
  expect suggested(text) == [suggestion]
}

test "an ending that's respelled as a whole word is set apart from the word before it" {
  welsh = starter.with_only(:spellings, "article,,a,yr,Why.")
  expect checker.check(welsh, "mae'r ardd").suggestions == ["mae yr ardd"]
  expect checker.check(welsh, "mae 'r ardd").suggestions == ["mae yr ardd"]
}

test "a tutor's spelling may write â as ag" {
  welsh = starter.with_added(:spellings, "=â,-glide,a e i o u w y,ag,Why.\n=â,,,â,Why.")
  expect checker.check(welsh, "siarad â athro").suggestions == ["siarad ag athro"]
  expect checker.check(welsh, "siarad ag thad").suggestions == ["siarad â thad"]
}
