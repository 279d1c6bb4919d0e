const header = "student,date,period,status,arrival\n"

fn rows_in(text: Str) -> List<Text> {
  contents = read(:front_desk, text)
  expect contents.problems.is_empty()
  contents.rows.map(row => {
    arrival = row.mark.arrival.map(minute => clock.format(minute)) else "-"
    (date, student, period) = row.slot
    "{row.line}: {student} {date} {period} {row.mark.status.name} {arrival}"
  })
}

fn problems_in(bytes: [u8]) -> List<Text> {
  read(:front_desk, bytes).problems.map(problem => "{problem.line}: {problem.message}")
}

expect rows_in(header).is_empty()
expect rows_in("{header}007,2027-01-07,1,late,8:05\n") == ["2: 007 2027-01-07 1 late 08:05"]
expect rows_in("{header}s1,2027-01-07,1,late,") == ["2: s1 2027-01-07 1 late -"]
expect rows_in("{header}s1,2027-01-07,1,absent,00:00") == ["2: s1 2027-01-07 1 absent -"]

test "a spreadsheet's file is read, whatever the order of its columns" {
  text = "\u{feff}Status,Room, Arrival Time ,Period,Date,Student\r\n"
    + ",,,,,\r\n"
    + " Excused ,12,09:10:30,HR,2027-01-07,\"Lee, Zoë\"\r\n"
  expect rows_in(text) == ["3: Lee, Zoë 2027-01-07 HR excused 09:10"]
}

// Every character that a blank row may hold.
fn blank_chars() -> List<Text> {
  var found = List<Text>()
  for code in 0..=0x10ffff {
    char = Char.of(u32(code)) else continue
    if "{char}".is_blank() { found.push("{char}") }
  }

  found
}

test "no kind of space around a cell or a heading changes what's read" {
  lines: List<List<Text>> = [
    ["student", "date", "period", "status", "arrival time"],
    ["Jo\u{a0}Lee", "2027-01-07", "Period 1", "late", "08:05"],
    ["s2", "2027-01-07", "1", "late", ""],
  ]
  for space in blank_chars() {
    for (before, after) in [(space, ""), ("", space), ("{space} {space}", " {space} ")] {
      var writer = csv.Writer.for_programs(',')
      for cells in lines { writer.write_row(cells.map(cell => "{before}{cell}{after}")) }
      contents = read(:front_desk, writer.take_text())
      expect contents.problems.is_empty()
      expect contents.rows.map(row => (row.slot, row.mark))
        == read(:front_desk, lines.map(cells => cells.join(",")).join("\n")).rows
          .map(row => (row.slot, row.mark))
    }
  }
}

test "a student or a period of nothing but spaces is refused" {
  for space in blank_chars() {
    rows = "\"{space}\",2027-01-07,1,absent,\ns1,2027-01-07,\"{space}\",absent,"
    expect problems_in("{header}{rows}").size == 2
  }
}

test "a blank row is skipped, however many cells it has" {
  blank = each("", "  ", "\t", ",,", ",,,,", ", ,,,,,,")
  expect rows_in("{header}{blank}\ns1,2027-01-07,1,absent,") == ["3: s1 2027-01-07 1 absent -"]
}

test "a spreadsheet's empty first row is skipped" {
  expect rows_in(",,,,\r\n{header}s1,2027-01-07,1,absent,") == ["3: s1 2027-01-07 1 absent -"]
}

test "blank rows, wherever they are, change nothing but the lines' numbers" {
  lines: List<Text> = [
    each("student,date,period,status,arrival", "student,date,period"),
    each("s1,2027-01-07,1,absent,", "s1,2027-01-07,1,sick,"),
    "s2,2027-01-07,1,late,08:05",
  ]
  (at, count) = (each(0..=3), each(1, 3))
  blanks = "{each("", " ", "\u{a0}", ",,,,", ", ,,,,,,", `"",""`)}\n".repeat(count)
  above = lines[..at].map(line => "{line}\n").join("")
  below = lines[at..].map(line => "{line}\n").join("")

  var expected = read(:front_desk, above + below)
  for edit row in expected.rows {
    if row.line > at { row.line += count }
  }

  for edit problem in expected.problems {
    if problem.line > at { problem.line += count }
  }

  expect read(:front_desk, above + blanks + below) == expected
}

test "extra columns are ignored, even if they share a name" {
  text = "note,student,date,period,status,arrival,Note,note\na,s1,2027-01-07,1,absent,,b,c"
  expect rows_in(text) == ["2: s1 2027-01-07 1 absent -"]
}

test "a file can have 200 columns and no more" {
  expect problems_in(header.trim() + ",x".repeat(195)).is_empty()
  expect problems_in(header.trim() + ",x".repeat(196)).size == 1
}

test "each bad row is reported with its line" {
  rows = """
    ,2027-01-07,1,absent,
    s1,2027-02-30,1,absent,
    s1,2027-01-07,1,absent,
    s1,2027-01-07,,absent,
    s1,2027-01-07,1,sick,
    s1,2027-01-07,1,late,1:05 PM
    s1,2027-01-07,1,"late
    """
  expect problems_in("{header}{rows}") == [
    "2: the student has to be 1 to 100 bytes long",
    "3: the date has to be written like 2027-01-31",
    "5: the period has to be 1 to 32 bytes long",
    "6: the status has to be present, late, absent or excused",
    "7: the arrival has to be a 24-hour time, such as 08:05",
    "8: a quote isn't closed",
  ]
}

expect problems_in("") == ["1: there is no student column"]
expect problems_in("student,date,period,status\n") == ["1: there is no arrival column"]
expect problems_in([0xff, 0xfe]) == ["1: the file isn't UTF-8 text"]
expect problems_in("student,date,period,status,arrival,arrival_time\n").size == 1
expect problems_in("{header}s1,2027-01-07,1\n").size == 1
expect problems_in("{header}s1,2027-01-07,1,absent,,extra\n").size == 1
expect problems_in(header + "x,x,x,x,x\n".repeat(500)).size == 100

test "the first bad byte is blamed on its own line, wherever it is" {
  line_end = each("\n", "\r\n")
  bad: List<u8> = each([0xe9], [0x80], [0xe2, 0x82], [0xed, 0xa0, 0x80], [0xff])
  lines: List<Text> = [
    "\u{feff},,",
    "{header.trim()},note",
    "",
    "Zoë,2027-01-07,1,absent,,\"a note that",
    "has two lines\"",
    "s2,2027-01-07,1,absent,,",
  ]
  for index, line in lines {
    above = lines[..index].map(it => "{it}{line_end}").join("")
    below = lines[index + 1..].map(it => "{line_end}{it}").join("")
    for at in 0..=line.size {
      before = line.first_bytes(at)
      file = concat([above, before, bad, line[before.size..], below])
      expected = "{index + 1}: the file isn't UTF-8 text"
      expect problems_in(file) == [expected]
      expect problems_in(concat([file, line_end, bad])) == [expected]
    }
  }
}

test "a file can have 50,000 rows and no more" {
  row = "s1,2027-01-07,1,absent,\n"
  expect read(:front_desk, header + row.repeat(50_000)).rows.size == 50_000
  expect problems_in(header + row.repeat(50_001)) == ["50002: a file can have at most 50000 rows"]
}

test "a line is never dropped without a problem" (cells: List<(u8, Text)>) {
  var lines = List<Text>()
  for (column, value) in cells {
    var row: List<Text> = ["s1", "2027-01-07", "1", "late", "08:05"]
    row[column % 5] = value
    var writer = csv.Writer.for_programs(',')
    writer.write_row(row)
    lines.push(writer.take_text())
  }

  contents = read(:class_register, header + lines.join(""))
  expect contents.rows.size + contents.problems.size == cells.size
    or contents.problems.size == max_problems
}

// The harm: a file is accepted, but a line that its author meant as a row isn't one.
test "wherever two stray quotes are, every row is read or the file is refused" {
  (note_at, line_end) = (each(0..=5), each("\n", "\r\n"))
  var lines: List<List<Text>> = [
    ["student", "date", "period", "status", "arrival"],
    ["s1", "2027-01-07", "1", "excused", ""],
    ["s2", "\u{a0}2027-01-07 ", "1", " Late\u{200b}", "08:05"],
    ["s3", "2027-01-07", "1", "ABSENT", ""],
  ]
  for edit cells in lines { cells.insert(note_at, "note") }

  // Each quote takes a cell's place, as a ditto mark does, or is at its start or its end.
  for first in 0..24 {
    for second in first + 1..24 {
      for is_ditto in [true, false] {
        var marked = copy lines
        marked[first / 6][first % 6] = "\"{if is_ditto { "" } else { lines[first / 6][first % 6] }}"
        marked[second / 6][second % 6] =
          "{if is_ditto { "" } else { lines[second / 6][second % 6] }}\""
        contents = read(:front_desk, marked.map(cells => cells.join(",")).join(line_end))
        expect contents.rows.size == 3 or not contents.problems.is_empty()
      }
    }
  }
}

type Piece = date | padded_date | no_such_date | date_in_words | status | padded_status | words

table Piece.text(self) -> Str {
  :date          => "2027-01-11"
  :padded_date   => " 2027-01-11\u{a0}"
  :no_such_date  => "2027-02-30"
  :date_in_words => "back on 2027-01-11"
  :status        => "present"
  :padded_status => "\u{200b}Excused "
  :words         => "late bus"
}

test "a note is a problem just if it has several lines, a date and a status" {
  pieces = [each(Piece.all), each(Piece.all), each(Piece.all)]
  for first_cut in [",", "\n", "\r\n"] {
    for second_cut in [",", "\n"] {
      note = "{pieces[0].text()}{first_cut}{pieces[1].text()}{second_cut}{pieces[2].text()}"
      row = "s1,2027-01-07,1,excused,,\"{note}\",\"{note}\""
      is_problem = (first_cut != "," or second_cut != ",")
        and pieces.any(piece => piece is :date | :padded_date)
        and pieces.any(piece => piece is :status | :padded_status)
      problems = problems_in("{header.trim()},note,more\n\n{row}")
      expect problems.size == if is_problem { 1 } else { 0 }
      expect problems.all(it => it.starts_with("3: ") and it.contains("stray quote"))
    }
  }
}

// The quote is the likelier cause, even where the row is wrong in another way too.
test "a stray quote is named in a header, an id or a row of the wrong width" {
  (text, line) = each(
    ("{header.trim()},\"\ns1,2027-01-07,1,excused,,\"\n", 1),
    ("{header}\",2027-01-07,1,excused,\n\",2027-01-07,1,absent,\n", 2),
    ("{header}s1,2027-01-07,1,absent,\"\ns2,2027-01-07,1,excused,,\",x\n", 2),
  )
  [problem] = problems_in(text) else panic("there isn't just one problem")
  expect problem.starts_with("{line}: ") and problem.contains("stray quote")
}
