// Reads the command's files: the requirements as JSON, and the work log as CSV.
import csv
import json
import system
import unicode
import ./auditor { Entry, Requirement, Tree }
import ./hours_cell { HoursCell }

pub fn read_requirements(text: Str) -> Tree {
  // A misspelled "prior_cap" or "exclusive" would otherwise drop a rule without a word.
  tree = Tree(json.decode_strict<List<Requirement>>(text))

  // Hours for "Safety " would otherwise go to "Safety", if there are both.
  for area in tree.areas {
    read_as = read_areas(area.name)
    if read_as != [area.name] and read_as.all(name => tree.find(name) is not none) {
      fail MisreadName { name: area.name, read_as }
    }
  }

  tree
}

// A requirement that a log can't name without seeming to name others, or none.
pub data MisreadName { name: Text, read_as: List<Text> }

pub MisreadName is Shown {
  fn text(self) -> Text {
    others = if @read_as.is_empty() { "no area" } else { "\"{@read_as.join("\" and \"")}\"" }
    "a log would read the name \"{@name}\" as {others}, so rename it"
  }
}

// An Entry whose areas are in one cell, with semicolons between them.
data Row { id: Text, hours: HoursCell, areas: Text, signed: Bool, prior: Bool }

Row is csv.Csv

const padding = ascii_set(" \t")  // What `trim_cells` drops.

pub fn read_log(text: Str) -> List<Entry> {
  if find_joined_rows(text) is some(line) { fail JoinedRows { line } }

  rows = read_rows(text)
  var entries = List<Entry>()
  entries.reserve(rows.size)
  for row in take rows {
    entries.push(Entry {
      id: read_id(row.id),
      hours: row.hours.hours,
      minutes: row.hours.minutes,
      areas: read_areas(row.areas),
      signed: row.signed,
      prior: row.prior,
    })
  }

  entries
}

// Only a column that's ignored may be repeated.
fn read_rows(text: Str) -> List<Row> {
  var header = csv.reader(text, ',')
  _ = header.next()
  for name in csv.column_names<Row>() {
    if header.row.count(heading => heading.trim_chars(padding) == name) > 1 {
      fail csv.ParseError { line: header.line, kind: :duplicate_column }
    }
  }

  // The reader that allows repeats is less exact about a misplaced quote, so it's the second
  // choice.
  records = csv.RecordOptions { trim_cells: true }
  names = header.row.filter(heading => not heading.is_empty())
  if Set.of(names).size == names.size { return csv.decode<Row>(text, ',', records) }

  options = csv.Options {
    header_rules: csv.HeaderRules { duplicate_names: :first },
    max_row_bytes: system.no_limit,
  }

  csv.decode_with<Row>(text, options, records: records)
}

// The line where a row begins that may have swallowed others.
pub data JoinedRows { line: Size }

pub JoinedRows is Shown {
  fn text(self) -> Text {
    "a cell has a line break and enough commas for a whole row, on line {@line}"
      + " (a stray quote may have joined rows)"
  }
}

// Two ditto marks are valid CSV, and make one cell of all the rows between them.
fn find_joined_rows(text: Str) -> Size? {
  if not text.has('"') { return none }

  // If the text isn't CSV, decoding it will say so.
  var reader = csv.reader(text, ','), columns: Size? = none
  while reader.next() catch _ { false } {
    width = columns else reader.row.size
    columns = width
    if reader.row.any(cell => (cell.has('\n') or cell.has('\r')) and cell.count(",") >= width - 1) {
      return reader.line
    }
  }

  none
}

// Text that's pasted from a web page can bring characters that don't show, and a copied row would
// then pass for a new one.
fn read_id(cell: Str) -> Text {
  unicode.trim_where(cell, c => c.is_space() or c is '\u{200b}' | '\u{feff}')
}

fn read_areas(cell: Str) -> List<Text> {
  var names = List<Text>()
  for part in cell.split(';') {
    name = part.trim()
    if not name.is_empty() { names.push(name) }
  }

  names
}
