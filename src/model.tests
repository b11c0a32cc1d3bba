// Compares the server with a slow, plain model of README.md and NOTES.md, under made-up rules. The
// model lists every reading of a phrase, and looks back from each word for its trigger. It reads
// the cells of the files itself, and has to share no code with the server.
import random
import ./checker
import ./grammar
import ./letters { Mutation }
import ./offer { Offer, Outcome }
import ./repair { Correction }
import ./report { Finding, Reading, Report, Status, Trigger, Unknown }
import ./tutor { Entry, Files, Piece, Rule, Settling, Spelling }

fn first_letter(word: Str) -> Text {
  ["ch", "dd", "ff", "ng", "ll", "ph", "rh", "th"].first_where(letter => word.starts_with(letter))
    else word[..1]
}

fn picks(pattern: Str, entry: Entry) -> Bool {
  pattern.split_text(" or ").any(alternative => alternative.words().all(term => {
    feature = term.trim_prefix("-")
    (feature == "={entry.forms[0]}" or entry.tags.has(feature)) != term.starts_with("-")
  }))
}

fn begins_with_one_of(letters: Str, word: Str) -> Bool {
  letters.is_empty() or letters.words().has(first_letter(word))
}

fn meanings_as_written(files: Files, word: Str) -> List<Entry> {
  files.entries.filter(entry => {
    if not entry.tags.has("fixed") { return entry.forms.has(word) }
    word == entry.forms[0]
      or files.spellings.any(row => row.write == word and picks(row.word, entry))
  })
}

// The entry's form that this word is, with a circumflex left off.
fn with_circumflex(entry: Entry, word: Str) -> Text? {
  forms = entry.forms.first_items(if entry.tags.has("fixed") { 1 } else { 5 })
  forms.first_where(form => {
    (no_y, no_o) = (form.replace("ŷ", "y"), form.replace("ô", "o"))
    form != word and (word == no_y or word == no_o or word == no_y.replace("ô", "o"))
  })
}

fn circumflex_row(files: Files, entry: Entry) -> tutor.Circumflex? {
  if files.spellings.any(row => picks(row.word, entry)) { return none }
  files.circumflex.first_where(row => picks(row.word, entry))
}

// The meanings that a written word may have, straight after a word that has those in `before`. An
// unknown word has none.
fn meanings(files: Files, word: Str, before: [Entry] = []) -> List<Entry> {
  plain = meanings_as_written(files, word)
  files.entries.filter(entry => {
    if plain.has(entry) { return true }
    row = circumflex_row(files, entry) else return false
    with_circumflex(entry, word) is not none
      and (plain.is_empty()
        or (row.even_if_known_after != "" and counts_as(row.even_if_known_after, before)))
  })
}

// A word of the phrase, as one reading has it. An unknown word has no `entry`.
data Item { before: Text, text: Text, start: Size, end: Size, entry: Entry?, last_was_title: Bool }

// The phrase's words, before any is given a meaning.
fn unread(files: Files, pieces: [Piece]) -> List<Item> {
  var items = List<Item>()
  for piece in pieces {
    start = (items.last()?.end else 0) + piece.before.size
    items.push(Item {
      before: piece.before,
      text: piece.word,
      start,
      end: start + piece.word.size,
      entry: none,
      last_was_title: items.last() is some(last)
        and meanings(files, last.text).any(entry => entry.is_title),
    })
  }

  items
}

fn Item.follows_sentence_end(self) -> Bool {
  marks = @marks().replace("...", "")
  marks.has('.') or marks.has('?') or marks.has('!')
}

fn counts_as(pattern: Str, entries: [Entry]) -> Bool { entries.any(entry => picks(pattern, entry)) }

// `known` has all of each word's meanings, unless it's set aside.
fn settles(row: Settling, items: [Item], known: [List<Entry>], at: Size) -> Bool {
  if at > 0 and items[at].marks().trim_chars(" ").is_empty() {
    if row.unless_after_unknown == "yes" and known[at - 1].is_empty() { return false }
    if row.unless_after != "" and counts_as(row.unless_after, known[at - 1]) { return false }
  }

  for pronoun in at + 2..items.size {
    if counts_as(row.word, known[at].filter(entry => entry.name == row.meaning))
        and counts_as(row.followed_by, known[at + 1])
        and known[at + 2..pronoun].all(
          entries => row.across != "" and counts_as(row.across, entries)
        )
        and counts_as(row.pronoun, known[pronoun])
        and items[at + 1..pronoun + 1].all(item => item.before.trim_chars(" ").is_empty())
        and (row.only_if_last != "yes"
          or (items.get(pronoun + 1)?.follows_sentence_end() else true)) {
      return true
    }
  }

  false
}

// Whether the word at `at` is left, or is in an address.
fn is_set_aside(pieces: [Piece], at: Size) -> Bool {
  before = tutor.text_of(pieces[..at + 1]).replace("\n", " ")
  after = tutor.text_of(pieces[at + 1..]).replace("\n", " ")
  unspaced = (before.cut_last(' ').1 else before) + after.cut(' ').0
  pieces[at].choice is some(:leave)
    or ["@", "#", "://"].any(sign => unspaced.contains(sign))
    or (unspaced.find('.') is some(dot) and unspaced.find_last('/') is some(slash) and dot < slash)
}

// All the meanings of the word at `at`, unless it's set aside.
fn meanings_at(files: Files, pieces: [Piece], at: Size) -> List<Entry> {
  if is_set_aside(pieces, at) { return [] }
  has_previous = at > 0
    and not is_set_aside(pieces, at - 1)
    and unread(files, pieces)[at].has_only_spaces_before()
  before: List<Entry> = if has_previous { meanings(files, pieces[at - 1].word) } else { [] }
  meanings(files, pieces[at].word, before)
}

// Those that are left by the learner's choices, and by any pronoun.
fn every_reading(files: Files, pieces: [Piece]) -> List<List<Item>> {
  words = unread(files, pieces)
  known = List.filled_by(pieces.size, at => meanings_at(files, pieces, at))
  var readings: List<List<Item>> = [[]]
  for at, word in words {
    var chosen = files.settling.first_where(row => settles(row, words, known, at))?.meaning
    if pieces[at].choice is some(:meaning(said)) { chosen = said }
    left = known[at].filter(entry => chosen is none or chosen == entry.name)
    items: List<Item> = if left.is_empty() {
      [word]
    } else {
      left.map(entry => Item { ..word, entry })
    }

    readings = readings.flat_map(reading => items.map(item => reading + [item]))
  }

  readings
}

// Whether a cell that isn't blank picks out this word.
fn Item.is_named_by(self, pattern: Str) -> Bool {
  pattern != "" and @entry is some(entry) and picks(pattern, entry)
}

// What's written before the word, less a title's own dot.
fn Item.marks(self) -> Str {
  if @last_was_title and @before != "... " { @before.trim_prefix(".") } else { @before }
}

fn Item.follows_title(self) -> Bool { @last_was_title and @marks().trim_chars(" ").is_empty() }

// A title stands apart from the next word, as it would if it had its dot.
fn Item.has_only_spaces_before(self) -> Bool {
  not @last_was_title and @before.trim_chars(" ").is_empty()
}

fn starts_sentence(items: [Item], at: Size) -> Bool {
  items[at].marks() is ". " | "? " | "! " or (at == 0 and items[at].has_only_spaces_before())
}

// The known word that comes straight before the one at `at`.
fn previous(items: [Item], at: Size) -> Entry? {
  if at > 0 and items[at].has_only_spaces_before() { items[at - 1].entry } else { none }
}

fn follows_unknown(items: [Item], at: Size) -> Bool {
  not starts_sentence(items, at) and previous(items, at) is none
}

// Whether a rule's `after` is met, and by which word if it names one.
type Met = yes(Size?) | no | maybe

fn after_is_met(rule: Rule, items: [Item], at: Size) -> Met {
  if rule.after == "" { return :yes(none) }
  if follows_unknown(items, at) { return :maybe }
  if starts_sentence(items, at) {
    return if rule.after == "start" { :yes(none) } else { :no }
  }

  if rule.after == "start" { return :no }
  if items[at - 1].is_named_by(rule.after) { return :yes(at - 1) }
  if items[at - 1].is_named_by(rule.across) { after_is_met(rule, items, at - 1) } else { :no }
}

fn earlier_word(rule: Rule, items: [Item], at: Size) -> Size? {
  for earlier in reverse 0..at {
    if items[earlier + 1].follows_sentence_end() { return none }
    if items[earlier].is_named_by(rule.earlier_in_sentence) { return earlier }
    if items[earlier].is_named_by(rule.unless_between) { return none }
  }

  none
}

fn could_apply(rule: Rule, items: [Item], at: Size, entry: Entry) -> Bool {
  is_followed = items.get(at + 1) is some(next)
    and next.has_only_spaces_before()
    and next.is_named_by(rule.followed_by)
  picks(rule.word, entry)
    and begins_with_one_of(rule.letters, entry.forms[0])
    and (rule.followed_by == "" or is_followed)
    and (rule.earlier_in_sentence == "" or earlier_word(rule, items, at) is not none)
    and after_is_met(rule, items, at) is not :no
}

type Standing = checked | unknown | impossible

// What one reading has to say about a known word.
data Note { standing: Standing, is_changed: Bool, reading: Reading, mistakes: Int = 0 }

fn Note.is_wrong(self) -> Bool { not @reading.corrections.is_empty() }

fn mutation_of(entry: Entry, form: Str) -> Mutation {
  if entry.tags.has("fixed") { return :radical }
  Mutation.all.first_where(mutation => entry.forms[Int(mutation)] == form)
    else panic("it's one of its forms")
}

fn Item.corrected(self, replacement: Str) -> Correction {
  Correction { text: @text, start: @start, end: @end, replacement }
}

fn Item.as_trigger(self) -> Trigger {
  Trigger { text: @text, start: @start, end: @end, meaning: @entry?.name else panic("it's known") }
}

fn spelling_before(files: Files, items: [Item], at: Size, entry: Entry, form: Str) -> Spelling? {
  word = try previous(items, at)
  files.spellings.first_where(
    row => picks(row.word, word)
      and picks(row.before, entry)
      and begins_with_one_of(row.letters, form)
  )
}

fn Note.follow(edit self, rule: Rule, items: [Item], at: Size, entry: Entry) {
  allowed = rule.changes.map(change => entry.forms[Int(change)])
  form = if allowed.has(items[at].text) { items[at].text } else { allowed[0] }
  @reading.mutation = mutation_of(entry, form)
  @reading.reason = rule.reason
  :yes(after) = after_is_met(rule, items, at) else panic("the rule applies")
  @reading.trigger =
    (earlier_word(rule, items, at) else after).map(cause => items[cause].as_trigger())
}

fn note_on_mutation(files: Files, items: [Item], at: Size) -> Note? {
  entry = try items[at].entry
  written = mutation_of(entry, items[at].text)
  var note = Note {
    standing: :checked,
    is_changed: written is not :radical,
    reading: Reading {
      base: entry.listed(),
      meaning: entry.name,
      mutation: written,
      trigger: none,
      reason: "Nothing here changes this word.",
      corrections: [],
    },
  }

  // A row that has neither pattern has nothing but its note.
  pairs = files.impossible.filter(pair => pair.first != "" or pair.second != "")
  if previous(items, at) is some(first)
      and pairs.any(pair => picks(pair.first, first) and picks(pair.second, entry)) {
    note.reading.reason = "This can't be checked, because it doesn't fit after the word before it."
    return Note { ..note, standing: :impossible }
  }

  if not entry.tags.has("fixed") {
    // A title that's left is just an unknown word, though it keeps its dot.
    if items[at].follows_title() and items[at - 1].entry is not none {
      note.reading.reason = "This isn't checked, because it comes after a title."
      return Note { ..note, standing: :unknown }
    }

    rule = files.rules.first_where(rule => could_apply(rule, items, at, entry))
    is_doubtful = rule.map(first => after_is_met(first, items, at) is :maybe)
    if is_doubtful else follows_unknown(items, at) {
      note.reading.reason = "This can't be checked, because what comes before it isn't known."
      return Note { ..note, standing: :unknown }
    }

    note.reading.mutation = :radical
    if rule is some(deciding) { note.follow(deciding, items, at, entry) }
  }

  form = entry.forms[Int(note.reading.mutation)]
  if spelling_before(files, items, at, entry, form) is some(row)
      and row.write != items[at - 1].text {
    note.reading.reason.add(" {row.reason}")
    note.reading.corrections.push(items[at - 1].corrected(row.write))
  }

  if note.reading.mutation != written { note.reading.corrections.push(items[at].corrected(form)) }
  if note.is_wrong() { note.mistakes = 1 }
  note
}

// A word that lacks its circumflex is judged as it would be with it, and then has one more mistake.
fn note_on(files: Files, items: [Item], at: Size) -> Note? {
  entry = try items[at].entry
  if meanings_as_written(files, items[at].text).has(entry) {
    return note_on_mutation(files, items, at)
  }

  var whole = copy items
  whole[at].text = with_circumflex(entry, items[at].text) else panic("it's one of its forms")
  var note = try note_on_mutation(files, whole, at)
  note.mistakes += 1
  note.reading.reason.add(" {circumflex_row(files, entry)?.reason else panic("it has a row")}")
  note.reading.corrections.retain(correction => correction.start != items[at].start)
  note.reading.corrections.push(items[at].corrected(entry.forms[Int(note.reading.mutation)]))
  note
}

// The notes of each reading that has the fewest impossible pairs, and then the fewest mistakes.
fn best_notes(files: Files, readings: [List<Item>]) -> List<List<Note?>> {
  all = readings.map(items => List.filled_by(items.size, at => note_on(files, items, at)))
  least = all.map(cost).min()
  all.filter(notes => cost(notes) == least)
}

fn cost(notes: [Note?]) -> (Int, Int) {
  (
    notes.count(note => note?.standing == Standing.impossible),
    notes.sum(note => note?.mistakes else 0),
  )
}

fn finding(item: Item, notes: [Note]) -> Finding? {
  if not notes.any(note => note.is_changed or note.is_wrong()) { return none }
  status: Status = match notes.count(note => note.is_wrong()) {
    0 => if notes.all(note => note.standing is :checked) { :right } else { :unchecked }
    count => if count == notes.size { :wrong } else { :depends }
  }

  readings = notes.map(note => note.reading)
  Finding { text: item.text, start: item.start, end: item.end, status, readings }
}

fn corrected(pieces: [Piece], items: [Item], notes: [Note?]) -> List<Piece> {
  corrections = notes.filter_map(note => note).flat_map(note => note.reading.corrections)
  List.filled_by(items.size, at => Piece {
    ..pieces[at],
    word: corrections.first_where(found => found.start == items[at].start)?.replacement
      else items[at].text,
  })
}

fn is_accepted(files: Files, pieces: [Piece]) -> Bool {
  cost(best_notes(files, every_reading(files, pieces))[0]).1 == 0
}

// The report has every suggestion, however many there are. `left_out` counts the corrected forms
// that aren't suggested, since they'd be marked wrong.
data Expected { report: Report, left_out: Int }

fn expected(files: Files, pieces: [Piece]) -> Expected {
  readings = every_reading(files, pieces)
  items = readings[0]
  best = best_notes(files, readings)
  is_ok = is_accepted(files, pieces)
  repairs = Set.of(best.map(notes => corrected(pieces, items, notes))).keys()
  accepted = repairs.filter(repair => is_accepted(files, repair))
  whole = Report {
    verdict: if is_ok { :ok } else { :wrong },
    suggestions: if is_ok { [] } else { accepted.map(repair => tutor.text_of(repair)) },
    words: List
      .filled_by(items.size, at => finding(items[at], best.filter_map(notes => notes[at])))
      .filter_map(found => found),
    unknown: items
      .filter(item => item.entry is none)
      .map(item => Unknown { text: item.text, start: item.start, end: item.end }),
  }

  Expected { report: whole, left_out: repairs.size - accepted.size }
}

// The order of a word's readings isn't promised, and nor is which eight suggestions are made.
fn agrees(actual: Report, wanted: Expected) -> Bool {
  model = wanted.report
  most = min(model.suggestions.size, 8)

  // Of over eight corrected forms, each that's left out may have taken one of the eight places.
  fewest = if model.suggestions.size + wanted.left_out > 8 { 8 - wanted.left_out } else { most }
  actual.verdict == model.verdict
    and actual.unknown == model.unknown
    and actual.words.map(unordered) == model.words.map(unordered)
    and actual.words.all(word => Set.of(word.readings).size == word.readings.size)
    and Set.of(model.suggestions).has_all(Set.of(actual.suggestions))
    and Set.of(actual.suggestions).size == actual.suggestions.size
    and fewest <= actual.suggestions.size <= most
}

fn unordered(word: Finding) -> (Finding, Set<Reading>) {
  (Finding { ..word, readings: [] }, Set.of(word.readings))
}

test "by any tutor's rules, the whole report is the model's" (seed: u64) {
  tutor.try_phrases(seed, (files, welsh, pieces) => {
    agrees(checker.check(welsh, tutor.text_of(pieces)), expected(files, pieces))
  })
}

// Finds each meaning's verdict by choosing it, and checking the phrase again.
fn expected_offers(files: Files, pieces: [Piece]) -> List<Offer> {
  readings = every_reading(files, pieces)
  (fewest_pairs, _) = cost(best_notes(files, readings)[0])
  var offers = List<Offer>()
  for at, item in readings[0] {
    var outcomes = List<Outcome>()
    for name in Set.of(readings.filter_map(items => items[at].entry?.name)) {
      var chosen = copy pieces
      chosen[at].choice = :meaning(name)
      (pairs, mistakes) = cost(best_notes(files, every_reading(files, chosen))[0])
      if pairs > fewest_pairs { continue }
      outcomes.push(Outcome { meaning: name, verdict: if mistakes == 0 { :ok } else { :wrong } })
    }

    if outcomes.size >= 2 {
      offers.push(Offer { text: item.text, start: item.start, end: item.end, meanings: outcomes })
    }
  }

  offers
}

// Leaves some of the words, and chooses a meaning for some others.
fn with_choices(edit rng: random.Rng, files: Files, take pieces: List<Piece>) -> List<Piece> {
  for at in 0..pieces.size {
    if rng.chance(0.1) {
      pieces[at].choice = :leave
    } else if rng.chance(0.3) and rng.choice(meanings_at(files, pieces, at)) is some(entry) {
      pieces[at].choice = :meaning(entry.name)
    }
  }

  pieces
}

test "whatever the learner says that they meant, the whole report is the model's" (seed: u64) {
  var rng = random.new(~seed)
  tutor.try_phrases(seed, (files, welsh, plain) => {
    pieces = with_choices(edit rng, files, plain)
    var choices = tutor.choices_of(pieces)
    rng.shuffle(edit choices)
    agrees(checker.check(welsh, tutor.text_of(pieces), choices), expected(files, pieces))
  })
}

test "by any tutor's rules, the meanings on offer and their verdicts are the model's" (seed: u64) {
  var rng = random.new(~seed)
  tutor.try_phrases(seed, (files, welsh, plain) => {
    pieces = with_choices(edit rng, files, plain)
    offer.offers(welsh, tutor.text_of(pieces), tutor.choices_of(pieces))
      == expected_offers(files, pieces)
  })
}

fn at_start(word: Str, change: Mutation) -> Rule {
  Rule {
    after: "start",
    across: "",
    word,
    letters: "",
    followed_by: "",
    earlier_in_sentence: "",
    unless_between: "",
    changes: [change],
    reason: "Why.",
  }
}

test "only a phrase with over eight corrected forms, some of them wrong, may lose a suggestion" {
  // Each tŷ becomes dŷ or nhŷ, but before yn, dŷ is read as another word and marked wrong.
  forms: List<Text> = ["tŷ", "dŷ", "nhŷ", "thŷ", "tŷ"]
  files = Files {
    entries: [
      Entry { name: "softened", forms, tags: [] },
      Entry { name: "nasalized", forms, tags: ["x"] },
      Entry { name: "lookalike", forms: ["dŷ", "ddŷ", "nŷ", "dŷ", "dŷ"], tags: [] },
      Entry { name: "next", forms: List.filled(5, "yn"), tags: ["fixed"] },
    ],
    rules: [at_start("x", :nasal), at_start("", :soft)],
    impossible: [tutor.Pair { first: "=tŷ", second: "=yn" }],
    spellings: [],
  }

  (sentences, has_wrong_forms) = (each(3, 4), each(false, true))
  var pieces = List.filled(sentences, Piece { before: ". ", word: "tŷ" })
  if has_wrong_forms { pieces.push(Piece { before: " ", word: "yn" }) }
  model = expected(files, pieces)
  actual = checker.check(grammar.load(files.sheets()), tutor.text_of(pieces))
  expect agrees(actual, model) and (actual.suggestions.size < 8) == has_wrong_forms

  one_short = Report { ..actual, suggestions: model.report.suggestions.first_items(8)[1..] }
  expect agrees(one_short, model) == (sentences == 4 and has_wrong_forms)
}
