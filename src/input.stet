// What the readers of the three input files share.
import csv
import text_search
import unicode

// A mistake in a file. The message says where it is, and the caller adds the file's name.
pub data Invalid { message: Text }

pub fn invalid(line: Int, message: Str) -> Invalid { Invalid { message: "line {line}: {message}" } }

// Returns the rows of a spreadsheet's export, each with its line number. Headings may be in any
// case and any order, and other columns are ignored.
pub fn read_rows<T: csv.Csv + Owned>(text: Str) -> List<(Int, T)> {
  var rows = List<(Int, T)>()
  {
    var reader = csv.named_reader(text, csv.guess_separator(text))
    reader.rename_columns(normalize)
    for column in csv.column_names<T>() {
      if not reader.names.has(column) { fail Invalid { message: "there's no column \"{column}\"" } }
    }

    while reader.next() {
      if reader.row.all(cell => cell.is_blank()) { continue }
      rows.push((reader.line, reader.decode<T>(csv.RecordOptions { trim_cells: true })))
    }
  } catch e {
    match e {
      Invalid(problem) => fail problem
      else => fail Invalid { message: "{e}" }
    }
  }

  rows
}

// The form in which room types and other labels are compared, so that "Twin " equals "TWIN".
pub fn normalize(label: Str) -> Text { unicode.words(text_search.fold(label)).list().join(" ") }

expect normalize("  Junior   SUÍTE ") == "junior suite"

// A spreadsheet drops the zero from room 0101, so it's dropped here too.
pub fn normalize_room(label: Str) -> Text {
  if label.to_u64() is some(number) { "{number}" } else { unicode.upper(normalize(label)) }
}

expect normalize_room("0101") == "101" and normalize_room("12b") == "12B"
