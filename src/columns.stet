// Checks the headings of a CSV file, before any of its rows are read.
import csv
import unicode
import ./formats { BadInput }

// `names` has every column, trimmed and in lower case. `ignored` is worded for the file's author.
pub data Columns { names: List<Text>, ignored: List<Text> }

// Has the reader use each column's plain name. The file needs all the `known` columns that aren't
// `optional`.
pub fn read_headings(edit reader: csv.Reader, known: [Text], optional: [Str]) -> Columns {
  ignored = ignored_columns(reader.names, known)
  reader.rename_columns(heading => column_name(heading)) catch e {
    fail BadInput { message: "{e}" }
  }

  // Without this, any file of one line would pass for a table with no rows.
  for column in known {
    if not reader.names.has(column) and not optional.has(column) {
      fail BadInput { message: "there's no {column} column" }
    }
  }

  Columns { names: reader.names, ignored }
}

// Shelves have a `zone` and items have `zones`. The two are easily mixed up, and ignoring either
// sends goods astray, so this is the one misspelling that's refused and not just noted.
pub fn Columns.check_zone_heading(self, right: Str, wrong: Str) {
  if @names.has(wrong) and not @names.has(right) {
    fail BadInput { message: "the {wrong} column must be named {right}" }
  }
}

fn column_name(heading: Str) -> Text { unicode.trim(heading).lower_ascii() }

fn ignored_columns(headings: [Text], known: [Text]) -> List<Text> {
  var ignored = List<Text>()
  for at, heading in headings {
    if known.has(column_name(heading)) { continue }
    name = unicode.trim(heading)
    ignored.push(if name.is_empty() { "column {at + 1} (no name)" } else { "\"{name}\"" })
  }

  ignored
}
