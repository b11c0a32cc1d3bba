// Reads one of the tutors' CSV files, and says where a mistake in it is.
import csv

// A mistake in a row, before it's known where the row is.
pub data BadRow { problem: LogLine }

pub data BadSheet { file: Text, line: Int, problem: LogLine }

pub BadSheet is Shown {
  fn text(self) -> LogLine { "{@file}, line {@line}: {@problem}" }
}

// Passes each row to `parse`, except for the blank ones that a spreadsheet leaves. The file may
// lack the `optional_columns`.
pub fn read<Row: csv.Csv + Owned, T: Owned>(
  file: Str,
  text: Str,
  parse: fn(Row) -> T fails BadRow,
  optional_columns: [Str] = [],
) -> List<T> fails BadSheet {
  var reader = csv.named_reader(text, ',') catch e { fail unreadable(file, e) }
  var parsed = List<T>()
  while reader.next() catch e { fail unreadable(file, e) } {
    if reader.row.all(cell => cell.is_blank()) { continue }
    row = reader.decode<Row>(csv.RecordOptions { allow_missing: optional_columns }) catch e {
      fail BadSheet { file, line: reader.line, problem: "column {e.column}: {e.message}" }
    }

    parsed.push(parse(row) catch e {
      fail BadSheet { file, line: reader.line, problem: e.problem }
    })
  }

  parsed
}

fn unreadable(file: Str, error: csv.ParseError) -> BadSheet {
  BadSheet { file, line: error.line, problem: "{error.kind.message()}" }
}
