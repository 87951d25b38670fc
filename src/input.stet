// Reads the command's files: the requirements as JSON, and the work log as CSV.
import csv
import json
import ./auditor { Entry, Hours, Requirement, Tree }

pub fn read_requirements(text: Str) -> Tree {
  // A misspelled "prior_cap" or "exclusive" would otherwise drop a rule without a word.
  Tree(json.decode_strict<List<Requirement>>(text))
}

// An Entry whose areas are in one cell, with semicolons between them.
data Row { id: Text, hours: Hours, areas: Text, signed: Bool, prior: Bool }

Row is csv.Csv

pub fn read_log(text: Str) -> List<Entry> {
  csv.decode<Row>(text, ',', csv.RecordOptions { trim_cells: true }).map(row => Entry {
    id: row.id,
    hours: row.hours,
    areas: row.areas.split(';').map(name => "{name.trim()}").filter(name => not name.is_empty()),
    signed: row.signed,
    prior: row.prior,
  })
}
