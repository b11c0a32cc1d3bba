// The Welsh that comes with the server, for tests.
import ./grammar { Grammar, Sheets }

pub const files = embed "../welsh/"

fn text_of(file: Str) -> Text {
  (_, contents) = files.first_where(((name, _)) => name == file) else panic("there's no {file}")
  contents.utf8_lossy()
}

pub fn sheets() -> Sheets {
  Sheets {
    tags: text_of("tags.csv"),
    words: text_of("words.csv"),
    rules: text_of("rules.csv"),
    impossible: text_of("impossible.csv"),
    spellings: text_of("spellings.csv"),
    settling: text_of("settling.csv"),
    circumflex: text_of("circumflex.csv"),
  }
}

pub fn welsh() -> Grammar { grammar.load(sheets()) }
