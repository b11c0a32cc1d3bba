// Reads one of the tutors' CSV files, and says where a mistake in it is.
import csv

// A mistake in a row, before it's known where the row is.
pub data BadRow { problem: LogLine }

pub data BadSheet { file: Text, line: Int, problem: LogLine }

pub BadSheet is Shown {
  fn text(self) -> LogLine { "{@file}, line {@line}: {@problem}" }
}

// Passes each row to `parse`, except for those that are blank or have nothing but notes. The file
// may lack the `optional_columns`.
pub fn read<Row: csv.Csv + Owned, T: Owned>(
  file: Str,
  text: Str,
  parse: fn(Row) -> T fails BadRow,
  optional_columns: [Str] = [],
) -> List<T> fails BadSheet {
  var reader = csv.named_reader(text, ',') catch e { fail unreadable(file, e) }
  refuse_misspelled(file, reader.names, optional_columns)
  columns = csv.column_names<Row>()
  var parsed = List<T>()
  while reader.next() catch e { fail unreadable(file, e) } {
    if reader.row.all(cell => cell.is_blank()) { continue }
    row = reader.decode<Row>(csv.RecordOptions { allow_missing: optional_columns }) catch e {
      fail BadSheet { file, line: reader.line, problem: "column {e.column}: {e.message}" }
    }

    // This comes after decoding, so that a misnamed column is refused and not taken for notes.
    if columns.filter_map(column => reader.get(column)).all(cell => cell.is_blank()) { continue }
    parsed.push(parse(row) catch e {
      fail BadSheet { file, line: reader.line, problem: e.problem }
    })
  }

  parsed
}

// A file may have columns of its own, for notes. If a misspelled column were taken for one of
// those, its rules would quietly lose their conditions.
fn refuse_misspelled(file: Str, names: [Text], optional_columns: [Str]) fails BadSheet {
  for column in optional_columns {
    if names.any(name => name == column) { continue }
    if names.first_where(name => is_slip_for(name, column)) is some(slip) {
      fail BadSheet { file, line: 1, problem: "the column {slip} should be named {column}" }
    }
  }
}

fn letters_of(name: Str) -> List<u8> { name.bytes.lower_ascii().filter(byte => byte.is_letter()) }

// Whether the two differ only in capitals and marks, and up to two letters that are side by side.
fn is_slip_for(name: Str, column: Str) -> Bool {
  (written, meant) = (letters_of(name), letters_of(column))
  for at in 0..=min(written.size, meant.size) {
    rest = max(max(written.size, meant.size) - at - 2, 0)
    if written[..at] == meant[..at]
        and written[at..].last_items(rest) == meant[at..].last_items(rest) {
      return true
    }
  }

  false
}

fn unreadable(file: Str, error: csv.ParseError) -> BadSheet {
  BadSheet { file, line: error.line, problem: "{error.kind.message()}" }
}
