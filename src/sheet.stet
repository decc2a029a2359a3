// Reads a CSV file's rows as records, and says where a mistake is.
import csv

// A mistake in the operator's files.
pub data Mistake { file: Text, line: Int? = none, message: Text }

Mistake is Shown {
  fn text(self) -> Text {
    if @line is some(line) { "{@file}, line {line}: {@message}" } else { "{@file}: {@message}" }
  }
}

// A mistake in the row that's being read. `each_row` adds the file and the line.
pub data BadRow { message: Text }

// A field needs its column unless it's listed as `optional`, since a misspelled heading would
// otherwise drop data unnoticed.
pub fn each_row<T: csv.Csv + Owned>(
  file: Str,
  text: Str,
  optional: [Str] = [],
  handle: fn(T) fails BadRow,
) {
  {
    var reader = csv.named_reader(text, ',')
    reader.rename_columns(name => name.trim().lower_ascii())
    for column in csv.column_names<T>() {
      if not reader.names.has(column) and not optional.has(column) {
        fail Mistake { file, message: "there's no column called {column}" }
      }
    }

    while reader.next() {
      if reader.row.all(cell => cell.is_blank()) { continue }  // Spreadsheets leave such rows.
      row = reader.decode<T>(csv.RecordOptions { allow_missing: optional, trim_cells: true })
      handle(row) catch bad {
        fail Mistake { file, line: reader.line, message: bad.message }
      }
    }
  } catch e {
    fail match e {
      Mistake(mistake) => mistake
      csv.ParseError(bad) => Mistake { file, line: bad.line, message: "{bad.kind.message()}" }
      csv.RecordError(bad) => Mistake { file, line: bad.line, message: describe(bad) }
    }
  }
}

fn describe(bad: csv.RecordError) -> Text {
  "{bad.column}: {bad.message}" + if bad.hint.is_empty() { "" } else { " ({bad.hint})" }
}
