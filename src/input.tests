import ./fraction { Fraction }

fn requirements_error(text: Str) -> Text {
  _ = read_requirements(text) catch e { return "{e}" }
  "accepted"
}

fn row_error(row: Str) -> Text {
  _ = read_log("id,hours,areas,signed,prior\n{row}\n") catch e { return "{e}" }
  "accepted"
}

test "requirements nest, and have no cap or exclusivity unless they say so" {
  [top, inner] = read_requirements(
    `[{"name":"a","hours":7.5,"prior_cap":0,"exclusive":true,"subareas":[{"name":"b","hours":2}]}]`
  ).areas else panic("there are two")
  expect top.required == Fraction(15, 2) and top.prior_cap == Fraction(0) and top.is_exclusive
  expect inner.parent == 0 and inner.prior_cap is none and not inner.is_exclusive
}

test "a mistake in the requirements is refused" {
  expect requirements_error(`[{"name":"a","hours":1,"priorcap":1}]`)
    == `"[0]": line 1: priorcap isn't allowed here. Did you mean prior_cap?`
  expect requirements_error(`[{"name":"a","hours":1,"prior_cap":-1}]`)
    == `"[0].prior_cap": can't be negative`
  expect requirements_error(`[{"name":" ","hours":1}]`) == "a requirement has no name"
  expect requirements_error(`[{"name":"a","hours":1,"exclusive":true,"exclusive":false}]`)
    == `"[0].exclusive": appears twice`
  expect requirements_error(`[{"name":"a"}]`) == `"[0].hours": is needed`
  expect requirements_error(`[{"name":"a","hours":1},{"name":"a","hours":1}]`)
    == `two requirements are named "a"`
}

test "a log's columns are found by name, and other columns are ignored" {
  text = "note, prior, signed, areas, hours, id\r\n\"hi, there\", no, YES, a b; c;, 7.25, e1\r\n"
  expect read_log(text)
    == [Entry { id: "e1", hours: 7.25, areas: ["a b", "c"], signed: true, prior: false }]
}

test "a mistake in the log is refused" {
  expect row_error("1,-8,a,yes,no") == "hours: can't be negative, on line 2"
  expect row_error("1,0.1234567,a,yes,no")
    == "hours: must be a number with at most 6 decimal places, on line 2"
  expect row_error("1,1e30,a,yes,no")
    == "hours: must be a number with at most 6 decimal places, on line 2"
  expect row_error("1,8,a,pending,no") == "signed: must be true or false, on line 2"
  expect row_error("1,8,a,yes,") == "prior: is empty, but must be true or false, on line 2"
  expect row_error("1,8,a,b,yes,no")
    == "a row has a different number of cells than the header, on line 2"
  expect row_error("1,8,5\" pipe,yes,no")
    .starts_with("an unquoted cell contains a quote, on line 2")
  expect read_log("id,hours,areas,prior\n") fails csv.RecordError { column: "signed", .. }
}

fn length_of(cell: Str) -> Fraction {
  read_log("id,hours,areas,signed,prior\n1,{cell},a,yes,no\n")[0].length()
}

test "a time is exactly its hours and minutes" {
  hours = each(0, 7, 37, 1400)
  minutes = each(0..60)
  expect length_of("{hours}:{minutes.zero_pad(2)}") == Fraction(hours * 60 + minutes, 60)
}

test "a time can have leading zeros, and spaces or quotes around it" {
  cell = each("07:30", "0000000000000000000000007:30", " 7:30\t", `" 7:30 "`)
  expect length_of(cell) == Fraction(15, 2)
}

const bad_time =
  "hours: must be a number with at most 6 decimal places, or a time such as 7:30, on line 2"

test "anything else with a colon is refused, even if it's unsigned" {
  cells = [
    "7:60",
    "7:5",
    ":30",
    "7:",
    "-0:30",
    "7.5:30",
    "7:30:00",
    ":",
    "7::30",
    "7:030",
    "+7:30",
    "7:+5",
    "7:-0",
    "7 :30",
    "7: 5",
    "7:3.",
    "1e1:30",
    "7:0a",
    "7:30pm",
    "\u{667}:30",
  ]
  signed = each("yes", "no")
  for cell in cells { expect row_error("1,{cell},a,{signed},no") == bad_time }
}

test "a time can't be longer than the largest decimal" {
  expect "{length_of("9223372036854.775807")}" == "9223372036854.775807"
  expect "{length_of("9223372036854:46")}" == "9223372036854 23/30"
  cell = each(
    "9223372036854:47",
    "9223372036855:00",
    "9223372036854775807:59",
    "18446744073709551616:00",
  )
  expect row_error("1,{cell},a,yes,no") == bad_time
}

test "hours with no colon are read as a decimal, or refused as one" {
  expect ["7.30", "+5", "-0", ".5", "5.", "7.5000000", "1E-2"].map(it => "{length_of(it)}")
    == ["7.3", "5", "0", "0.5", "5", "7.5", "0.01"]
  expect row_error("1,1e3,a,yes,no")
    == "hours: must be a number with at most 6 decimal places, on line 2"
  expect row_error("1,,a,yes,no")
    == "hours: is empty, but must be a number with at most 6 decimal places, on line 2"
  expect row_error(",,,,") == "accepted"
}

test "each spelling of yes and no is read, for signed and for prior" {
  (yes, no) =
    each(("yes", "no"), ("true", "false"), ("on", "off"), ("y", "n"), ("t", "f"), ("1", "0"))
  log = read_log("id,hours,areas,signed,prior\n1,8,a,{yes},{no}\n2,8,a,{no},{yes}\n")
  expect log.map(entry => (entry.signed, entry.prior)) == [(true, false), (false, true)]
}

// A log can't name such an area, but its subareas' hours still reach it.
expect requirements_error(`[{"name":"a; b","hours":1,"subareas":[{"name":"a","hours":1}]}]`)
  == "accepted"

table Piece | text: Str {
  a         | "a"
  b         | "b"
  space     | " "
  tab       | "\t"
  newline   | "\n"
  semicolon | ";"
  comma     | ","
  quote     | "\""
}

type Spelling = List<Piece> where it.size <= 4

test "an entry that names a requirement counts toward just that one, or is refused" (
  spelling: Spelling,
) {
  name = spelling.map(piece => piece.text).join("")
  written = json.encode_deep(["a", "b", name].map(it => Requirement { name: it, hours: 1 }))
  tree = read_requirements(written) catch _ { return }

  var log = csv.Writer.for_programs(',')
  log.write_row(["id", "hours", "areas", "signed", "prior"])
  log.write_row(["1", "1", name, "yes", "no"])
  audit = auditor.audit(tree, read_log(log.take_text())) catch _ { return }
  expect audit.standings.filter(it => it.counted.is_positive()).map(it => it.name) == [name]
}

// Unicode's White_Space, and then the two that have no width.
const unseen =
  "\t\n\u{b}\u{c}\r \u{85}\u{a0}\u{1680}\u{2000}\u{2001}\u{2002}\u{2003}\u{2004}\u{2005}\u{2006}"
    + "\u{2007}\u{2008}\u{2009}\u{200a}\u{2028}\u{2029}\u{202f}\u{205f}\u{3000}\u{200b}\u{feff}"

fn read_ids(ids: [Text]) -> List<Text> {
  var log = csv.Writer.for_programs(',')
  log.write_row(["id", "hours", "areas", "signed", "prior"])
  for id in ids { log.write_row([id, "1", "a", "yes", "no"]) }
  read_log(log.take_text()).map(entry => entry.id)
}

test "just the unseen characters are dropped, and only from around an id" {
  for code in 0..=0xffff {
    c = Char.of(u32(code)) else continue
    written = "{c}a{c}b{c}"
    expect read_ids([written]) == [if unseen.contains("{c}") { "a{c}b" } else { written }]
  }
}

test "any mix of unseen characters around an id is ignored" (before: List<u8>, after: List<u8>) {
  chars = unseen.char_list()
  [left, right] = [before, after].map(
    picks => picks.map(pick => "{chars[Int(pick) % chars.size]}").join("")
  ) else panic("there are two")
  expect read_ids([left + "Mon 1" + right, left + right]) == ["Mon 1", ""]
}

type Column = Int where 0 <= it < 7
type Dittos = List<Column?> where it.size <= 6

// Each row may have a lone quote in place of any one cell.
test "each row is read under its own id, or the log is refused" (dittos: Dittos, usual: Column) {
  (ending, is_in_line) = (each("\n", "\r\n"), each(true, false))
  var text = "site,id,hours,areas,signed,prior,note{ending}"
  for at, ditto in dittos {
    var cells: List<Text> = ["mill", "{at}", "1", "a", "yes", "no", ""]
    if ditto is some(column) {
      cells[if is_in_line { usual } else { column }] = "\""
    }

    text.add(cells.join(",") + ending)
  }

  log = read_log(text) catch _ {
    expect dittos.any(it => it is not none)
    return
  }

  expect log.map(entry => entry.id) == List.filled_by(dittos.size, at => "{at}")
}

// Returns the line that a log is refused for, if that's for a cell that may have joined rows.
fn joined_line(rows: [List<Text>]) -> Int? {
  var log = csv.Writer.for_programs(',')
  for row in rows { log.write_row(row) }
  _ = read_log("\n" + log.take_text()) catch e {
    (start, rest) = "{e}".cut_text(" (a stray quote may have joined rows)")
    return if rest is none { none } else { (try start.words().last()).to_int() }
  }

  none
}

test "any cell is refused if it has both a line break and a row's commas, and not otherwise" {
  (commas, line_break) = (each(0, 5, 6, 7), each("", "\n", "\r\n", "\r"))
  (row, column) = (each(0, 2), each(0..7))
  var rows: List<List<Text>> = [
    ["site", "id", "hours", "areas", "signed", "prior", "note"],
    ["mill", "1", "1", "a", "yes", "no", "two\nlines"],
    ["mill", "2", "1", "a", "yes", "no", ""],
  ]
  rows[row][column] = ",".repeat(commas) + line_break

  // The log begins with a blank line.
  line = if row == 0 { 2 } else { 5 }
  expect joined_line(rows) == if commas >= 6 and line_break != "" { line } else { none }
}

table Heading | text: Str {
  note        | "note"
  padded_note | " note"
  blank       | ""
  space       | " "
  capital_id  | "ID"
  id          | "id"
  hours       | "hours"
  areas       | " areas\t"
  signed      | "signed"
  prior       | "prior"
}

type Extras = List<(Heading, u8)> where it.size <= 4

test "extra columns change nothing, unless they repeat one that's read" (extras: Extras) {
  five: List<Text> = ["id", "hours", "areas", "signed", "prior"]
  var names = copy five, cells: List<Text> = ["mon", "8", "a", "yes", "no"]
  for (heading, place) in extras {
    at = Int(place) % (names.size + 1)
    names.insert(at, heading.text)
    cells.insert(at, "1")
  }

  text = "\n{names.join(",")}\n{cells.join(",")}\n"
  if extras.any(it => five.has("{it.0.text.trim()}")) {
    expect read_log(text) fails csv.ParseError { line: 2, kind: :duplicate_column }
  } else {
    expect read_log(text)
      == [Entry { id: "mon", hours: 8, areas: ["a"], signed: true, prior: false }]
  }
}

test "blank headings don't make a mistake's message less exact" {
  expect read_log("id,hours,areas,signed,prior,,\nmon,8,a,yes,no,,,\"\n") fails csv.ParseError {
    line: 2,
    kind: :wrong_cell_count,
  }
}

test "a row may be of any length" {
  note = "x".repeat(2_000_000)
  other = each("site", "note")
  expect read_log("id,hours,areas,signed,prior,note,{other}\n1,8,a,yes,no,{note},\n").size == 1
}
