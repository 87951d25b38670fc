// Reads a cell of the log's `hours` column, which is a decimal such as 7.5 or a time such as 7:30.
import csv
import format { Levels, Reader }
import ./auditor { Hours, Minutes }

pub data HoursCell { hours: Hours, minutes: Minutes }

const both_forms = "must be a number with at most 6 decimal places, or a time such as 7:30"

pub HoursCell is csv.Csv {
  // A decimal is left to the CSV reader, since Hours.read would accept more, such as 1e3.
  // Taking a cell's text doesn't move the reader past it.
  fn get_from<I: Reader of csv.In>(edit input: I, depth: Levels) -> HoursCell? {
    cell = try input.text_to_read()
    if cell.has(':') { return input.read_or_unfit(read_time(cell), both_forms) }
    HoursCell { hours: try csv.Csv.get_from<Hours, I>(edit input, depth), minutes: 0 }
  }

  fn put_to(self, edit _out: csv.Out, _depth: Levels) { panic("a log is only read") }
}

// A time is one or more digits, a colon, and two digits from 00 to 59.
spec fn is_time(cell: [u8]) -> Bool {
  colon = cell.size - 3
  colon >= 1
    and cell[colon] == ':'
    and cell[colon + 1] <= '5'
    and every at, byte in cell { at == colon or '0' <= byte <= '9' }
}

spec fn minutes_in(time: [u8]) -> Int {
  require time.size >= 3

  value_of_digits(time[..time.size - 3], 10) * 60 + value_of_digits(time[time.size - 2..], 10)
}

fn read_time(cell: [u8]) -> HoursCell? {
  // Every time up to 9223372036854:46 is accepted, and nothing else is.
  claim (result is not none) == (is_time(cell) and minutes_in(cell) <= 9_223_372_036_854 * 60 + 46)

  // Not a minute is lost or gained.
  claim if result is some(it) {
    it.hours.units * 60 + it.minutes * 1_000_000 == minutes_in(cell) * 1_000_000
  }

  (before, some(after)) = cell.cut(':') else return none
  if after.size != 2 { return none }
  hours = try before.parse_digits(10)
  minutes = try Minutes.of(try after.parse_digits(10))

  // A time can't be longer than the largest decimal.
  if (i128(hours) * 60 + minutes) * 1_000_000 > i128(Int.max_value()) * 60 { return none }
  HoursCell { hours: Hours.units(hours * 1_000_000), minutes }
}
