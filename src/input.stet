// Reads the command's files: the requirements as JSON, and the work log as CSV.
import csv
import json
import system
import unicode
import ./auditor { Entry, Requirement, Tree }
import ./hours_cell { HoursCell }

pub fn read_requirements(text: Str) -> Tree {
  // A misspelled "prior_cap" or "exclusive" would otherwise drop a rule without a word.
  tree = Tree(json.decode_strict<List<Requirement>>(text))

  // Hours for "Safety " would otherwise go to "Safety", if there are both.
  for area in tree.areas {
    read_as = read_areas(area.name)
    if read_as != [area.name] and read_as.all(name => tree.find(name) is not none) {
      fail MisreadName { name: area.name, read_as }
    }
  }

  tree
}

// A requirement that a log can't name without seeming to name others, or none.
pub data MisreadName { name: Text, read_as: List<Text> }

pub MisreadName is Shown {
  fn text(self) -> Text {
    others = if @read_as.is_empty() { "no area" } else { "\"{@read_as.join("\" and \"")}\"" }
    "a log would read the name \"{@name}\" as {others}, so rename it"
  }
}

// An Entry whose areas are in one cell, with semicolons between them.
data Row { id: Text, hours: HoursCell, areas: Text, signed: Bool, prior: Bool }

Row is csv.Csv

pub fn read_log(text: Str) -> List<Entry> {
  header = read_header(text)

  // Joined rows come first, since a stray quote can be the cause of any other mistake.
  refuse_joined_rows(text, header)
  refuse_repeated_columns(header)

  rows = decode_rows(text, header)
  var entries = List<Entry>()
  entries.reserve(rows.size)
  for row in take rows {
    entries.push(Entry {
      id: read_id(row.id),
      hours: row.hours.hours,
      minutes: row.hours.minutes,
      areas: read_areas(row.areas),
      signed: row.signed,
      prior: row.prior,
    })
  }

  entries
}

// The log's first row, as it's written. An empty file has no headings.
type Header { headings: List<Text>, line: Size }

fn read_header(text: Str) -> Header {
  var reader = csv.reader(text, ',')
  _ = reader.next()
  Header { headings: reader.row, line: reader.line }
}

// The line where a row begins that may have swallowed others.
pub data JoinedRows { line: Size }

pub JoinedRows is Shown {
  fn text(self) -> Text {
    "a cell has a line break and enough commas for a whole row, on line {@line}"
      + " (a stray quote may have joined rows)"
  }
}

// Two ditto marks are valid CSV, and make one cell of all the rows between them.
fn refuse_joined_rows(text: Str, header: Header) {
  if not text.has('"') { return }

  // If the text isn't CSV, decoding it will say so.
  commas_in_row = header.headings.size - 1
  var reader = csv.reader(text, ',')
  while reader.next() catch _ { false } {
    if reader.row.any(cell => has_line_break(cell) and cell.count(",") >= commas_in_row) {
      fail JoinedRows { line: reader.line }
    }
  }
}

fn has_line_break(cell: Str) -> Bool { cell.has('\n') or cell.has('\r') }

const padding = ascii_set(" \t")  // What `trim_cells` drops.

// Only a column that's ignored may be repeated.
fn refuse_repeated_columns(header: Header) {
  for name in csv.column_names<Row>() {
    if header.headings.count(heading => heading.trim_chars(padding) == name) > 1 {
      fail csv.ParseError { line: header.line, kind: :duplicate_column }
    }
  }
}

// The decoder that allows repeated headings words some mistakes less exactly, as "a quote isn't
// closed". So it's only used for a header that the strict one would refuse.
fn decode_rows(text: Str, header: Header) -> List<Row> {
  records = csv.RecordOptions { trim_cells: true }
  if header.suits_strict_decoder() { return csv.decode<Row>(text, ',', records) }

  options = csv.Options {
    header_rules: csv.HeaderRules { duplicate_names: :first },
    max_row_bytes: system.no_limit,
  }

  csv.decode_with<Row>(text, options, records: records)
}

// The strict decoder wants distinct headings, but allows any number of empty ones, such as a
// spreadsheet writes for its unused columns.
fn Header.suits_strict_decoder(self) -> Bool {
  names = @headings.filter(heading => not heading.is_empty())
  Set.of(names).size == names.size
}

// Text that's pasted from a web page can bring characters that don't show, and a copied row would
// then pass for a new one.
fn read_id(cell: Str) -> Text {
  unicode.trim_where(cell, c => c.is_space() or c is '\u{200b}' | '\u{feff}')
}

fn read_areas(cell: Str) -> List<Text> {
  var names = List<Text>()
  for part in cell.split(';') {
    name = part.trim()
    if not name.is_empty() { names.push(name) }
  }

  names
}
