// Reads the list of bookings, which has a line such as 2027-03-01,09:30,417 for each.
import time { Date, TimeOfDay }
import zone { LocalTime }
import ./booking { Reference, parse_reference }

const byte_order_mark = "\u{feff}"

pub data Entry { booked_for: LocalTime, reference: Reference }

pub table Problem | message: LogLine {
  wrong_fields    | "expected a date, a time and a reference, as in 2027-03-01,09:30,417"
  bad_date        | "expected a date that exists, written like 2027-03-01"
  bad_time        | "expected a time from 00:00 to 23:59"
  bad_reference   | "expected a reference of one to six digits"
  repeated        | "that reference is already booked on that date"
}

pub data BadLine { number: Size, problem: Problem }

// This takes bytes, so that a line that isn't UTF-8 is named like any other bad one.
pub fn parse(contents: [u8]) -> List<Entry> {
  var entries = List<Entry>(), booked = Set<(Date, Reference)>()
  for index, line in (contents.strip_prefix(byte_order_mark) else contents).split('\n').list() {
    if line.trim().is_empty() { continue }
    entry = parse_line(line) catch problem { fail BadLine { number: index + 1, problem } }
    key = (entry.booked_for.date, entry.reference)
    if booked.has(key) { fail BadLine { number: index + 1, problem: :repeated } }
    booked.add(key)
    entries.push(entry)
  }

  entries
}

fn parse_line(line: [u8]) -> Entry {
  [date, clock, reference] = line.split(',').list() else fail Problem.wrong_fields
  Entry {
    booked_for: LocalTime {
      date: Date.parse(date.trim()) else fail Problem.bad_date,
      time: parse_time(clock.trim()) else fail Problem.bad_time,
    },
    reference: parse_reference(reference.trim()) else fail Problem.bad_reference,
  }
}

// The library would accept seconds too.
fn parse_time(text: [u8]) -> TimeOfDay? {
  if text.size == "HH:MM".size { TimeOfDay.parse(text) } else { none }
}
