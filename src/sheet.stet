// Reads a CSV file's rows as records, and says where a mistake is.
import csv
import unicode

// A mistake in the operator's files.
pub data Mistake { file: Text, line: Int? = none, message: Text }

Mistake is Shown {
  fn text(self) -> Text {
    if @line is some(line) { "{@file}, line {line}: {@message}" } else { "{@file}: {@message}" }
  }
}

// A mistake in the row that's being read. `each_row` adds the file and the line.
pub data BadRow { message: Text }

// A column that a file may leave out, unless another heading begins with `prefix`, and so may be
// meant for it.
pub data OptionalColumn { name: Str, prefix: Str }

// A field needs its column unless it's listed as `optional`, since a misspelled heading would
// otherwise drop data unnoticed.
pub fn each_row<T: csv.Csv + Owned>(
  file: Str,
  text: Str,
  optional: [OptionalColumn] = [],
  handle: fn(T) fails BadRow,
) {
  {
    var reader = csv.named_reader(text, ',')
    headings = copy reader.names
    reader.rename_columns(name => name.trim().lower_ascii())
    for column in csv.column_names<T>() {
      if reader.names.has(column) { continue }
      prefix = optional.first_where(each => each.name == column)?.prefix
        else fail Mistake { file, message: "there's no column called {column}" }
      for heading in headings {
        if unicode.trim(heading).lower_ascii().starts_with(prefix) {
          message = "the heading \"{heading.trim()}\" may be a misspelling of {column}"
          fail Mistake { file, message }
        }
      }
    }

    allow_missing = optional.map(column => column.name)
    while reader.next() {
      if reader.row.all(cell => cell.is_blank()) { continue }  // Spreadsheets leave such rows.
      row = reader.decode<T>(csv.RecordOptions { allow_missing, trim_cells: true })
      handle(row) catch bad {
        fail Mistake { file, line: reader.line, message: bad.message }
      }
    }
  } catch e {
    fail match e {
      Mistake(mistake) => mistake
      csv.ParseError(bad) => Mistake { file, line: bad.line, message: "{bad.kind.message()}" }
      csv.RecordError(bad) => Mistake { file, line: bad.line, message: describe(bad) }
    }
  }
}

fn describe(bad: csv.RecordError) -> Text {
  "{bad.column}: {bad.message}" + if bad.hint.is_empty() { "" } else { " ({bad.hint})" }
}
