import ./mark { Status }

const monday = Date { year: 2027, month: 1, day: 4 }
const tuesday = Date { year: 2027, month: 1, day: 5 }

// The only period starts at 08:00 on Monday, and two minutes later from Tuesday on.
fn school() -> State {
  var state = State {}
  state.schedules.put(monday, Schedule { starts: Map.of_pairs([("1", 480)]) })
  state.schedules.put(tuesday, Schedule { starts: Map.of_pairs([("1", 482)]) })
  state
}

test "rows that don't fit the schedule refuse the whole upload" {
  var state = school()
  file = """
    student,date,period,status,arrival
    s1,2027-01-04,1,late,08:01
    s1,2027-01-03,1,absent,
    s1,2027-01-04,2,absent,
    s1,2027-01-05,1,late,08:01
    """
  _ = apply(edit state, export_file.read(:front_desk, file).rows) catch refused {
    expect refused.problems.map(problem => "{problem.line}: {problem.message}") == [
      "3: no schedule is in force on 2027-01-03",
      "4: the schedule for 2027-01-04 has no period 2",
      "5: the student is late, but arrived before the period's start at 08:02",
    ]
    expect state.register.size() == 0
    return
  }

  panic("the upload was accepted")
}

// A world that's small enough for rows to meet often.
type Pupil = ann | bo
type Offset = Int where -2 <= it <= 3
data Line { source: Source, pupil: Pupil, is_monday: Bool, status: Status, offset: Offset? }

fn Line.start(self) -> Minute {
  if @is_monday { 480 } else { 482 }
}

fn Line.row(self) -> Row {
  arrival: Minute? = match (@status, @offset) {
    (:absent, _) | (_, none) => none
    (:late, some(offset)) => @start() + offset.abs()
    (_, some(offset)) => @start() + offset
  }

  slot: Slot = (if @is_monday { monday } else { tuesday }, @pupil.name, "1")
  Row { source: @source, line: 2, slot, mark: Mark { status: @status, arrival } }
}

// The rows that count for a slot: from each system, those of the last upload that had any.
fn model_rows(uploads: [List<Line>], slot: Slot) -> List<Row> {
  Source.all.flat_map(source => {
    var latest = List<Row>()
    for lines in uploads {
      rows = lines.map(line => line.row()).filter(row => row.source == source and row.slot == slot)
      if not rows.is_empty() { latest = rows }
    }

    latest
  })
}

// The status, arrival and late minutes, worked out from all the rows at once.
fn model_result(rows: [Row], start: Int) -> (Status, Int?, Int?) {
  statuses = rows.map(row => row.mark.status)
  arrival = rows
    .filter_map(row => {
      minute = Int(try row.mark.arrival)
      if row.mark.status is :excused and minute < start { none } else { minute }
    })
    .min()

  was_early = arrival is some(minute) and minute < start
  if statuses.has(:late) and not was_early {
    return (:late, arrival, arrival.map(minute => minute - start))
  }

  if statuses.has(:present) { return (:present, arrival, none) }
  (if statuses.has(:excused) { :excused } else { :absent }, arrival, none)
}

test "a series of uploads agrees with a plain model" (uploads: List<List<Line>>) {
  var state = school()
  for lines in uploads {
    rows = lines.map(line => line.row())
    expect apply(edit state, rows).records == Set.of(rows.map(row => row.slot)).size
  }

  all_lines = uploads.flat_map(lines => copy lines)
  starts = Map.of(all_lines, line => (line.row().slot, line.start()))
  expect state.register.size() == starts.size
  for slot, start in starts {
    entry = state.register.get(slot) else panic("a student-period was lost")
    (status, arrival, late_minutes) = model_result(model_rows(uploads, slot), start)
    expect entry.merged.status == status and entry.merged.arrival == arrival
    expect entry.late_minutes() == late_minutes
  }
}
