fn entries_of(contents: Str) -> List<Text> {
  parse(contents).map(entry => "{entry.booked_for} {entry.reference}")
}

test "a spreadsheet's blank lines, spaces, line ends and byte order mark are allowed" {
  expect entries_of("\u{feff}2027-03-02,23:59,000000\r\n \r\n\n 2027-03-01 ,\t00:00 , 999999 ")
    == ["2027-03-02T23:59:00 0", "2027-03-01T00:00:00 999999"]
  expect parse(each("", "\n", "\u{feff}", "\u{feff}\r\n")).is_empty()
}

test "a reference can be repeated only on another date, and a time can be shared" {
  first = "2027-03-01,09:30,7\n\n"
  expect parse(first + "2027-03-01,10:00,007") fails BadLine { number: 3, problem: :repeated }
  expect parse(first + "2027-03-02,10:00,007").size == 2
  expect parse(first + "2027-03-01,09:30,8").size == 2
}

test "a bad line is named, with what's wrong with it" {
  (line, problem): (Str, Problem) = each(
    ("2027-03-01,09:30", :wrong_fields),
    ("2027-03-01,09:30,7,", :wrong_fields),
    ("2027-02-30,09:30,7", :bad_date),
    ("date,time,reference", :bad_date),
    (",,", :bad_date),
    ("2027-03-01,24:00,7", :bad_time),
    ("2027-03-01,09:60,7", :bad_time),
    ("2027-03-01,9:30,7", :bad_time),
    ("2027-03-01,09:30:15,7", :bad_time),
    ("2027-03-01,09:30,1234567", :bad_reference),
    ("2027-03-01,09:30,0000007", :bad_reference),
    ("2027-03-01,09:30,+7", :bad_reference),
    ("2027-03-01,09:30,4 7", :bad_reference),
    ("2027-03-01,09:30,", :bad_reference),
  )

  var failure: BadLine? = none
  _ = parse("2027-03-01,09:00,1\r\n{line}\r\n") catch e { failure = e }
  expect failure == BadLine { number: 2, problem }
}

test "a line that isn't UTF-8 is named too" (noise: List<u8>) {
  expect parse(concat(["2027-03-01,09:00,1\n", [0xff], noise])) fails BadLine { number: 2, .. }
}
