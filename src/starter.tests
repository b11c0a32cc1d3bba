// The Welsh that comes with the server, for tests.
import ./checker
import ./choice { Choice }
import ./grammar { Grammar, Sheets }
import ./report { Reading, Report }

pub const files = embed "../welsh/"

pub type File = tags | words | rules | impossible | spellings | settling | circumflex

pub fn File.file_name(self) -> Text { "{@name}.csv" }

pub fn text_of(file: File) -> Text {
  (_, contents) = files.first_where(((name, _)) => name == file.file_name())
    else panic("there's no {file.file_name()}")
  contents.utf8_lossy()
}

fn sheets_by(text_for: fn(File) -> Text) -> Sheets {
  Sheets {
    tags: text_for(:tags),
    words: text_for(:words),
    rules: text_for(:rules),
    impossible: text_for(:impossible),
    spellings: text_for(:spellings),
    settling: text_for(:settling),
    circumflex: text_for(:circumflex),
  }
}

pub fn sheets() -> Sheets { sheets_by(text_of) }

pub const welsh: Grammar = grammar.load(sheets())

// The same Welsh, with one file replaced.
pub fn with_file(file: File, text: Str) -> Grammar {
  grammar.load(sheets_by(other => if other == file { "{text}" } else { text_of(other) }))
}

// The same Welsh, with rows added to the end of one file.
pub fn with_added(file: File, rows: Str) -> Grammar { with_file(file, text_of(file) + rows) }

// The same Welsh, with other rows under one file's header.
pub fn with_only(file: File, rows: Str) -> Grammar {
  with_file(file, "{text_of(file).cut('\n').0}\n{rows}")
}

pub fn checked(text: Str, choices: [Choice] = []) -> Report { checker.check(welsh, text, choices) }

pub fn suggested(text: Str, choices: [Choice] = []) -> List<Text> {
  checked(text, choices).suggestions
}

pub fn is_accepted(text: Str, choices: [Choice] = []) -> Bool {
  checked(text, choices).verdict is :ok
}

// One reading, in brief.
pub fn summary(reading: Reading) -> Text {
  var text = "{reading.meaning}, {reading.mutation.name}"
  if reading.trigger is some(trigger) { text.add(" after {trigger.text} ({trigger.meaning})") }
  for correction in reading.corrections {
    text.add(", {correction.text} > {correction.replacement}")
  }

  text
}

// Each finding, in brief.
pub fn summaries(text: Str, choices: [Choice] = []) -> List<Text> {
  checked(text, choices).words.map(word => {
    "{word.text} {word.status.name}: {word.readings.map(summary).join("; ")}"
  })
}
