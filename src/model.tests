// A plain model of the whole service, in a world that's small enough for rows to meet often. It's
// written from SPEC.md and NOTES.md, and mustn't call the server's code. A change returns the HTTP
// status that it should get.

pub type Day = Int where 1 <= it <= 3
pub type Pupil = ann | bo
pub type Said = absent | excused | excused_at_1 | present | early | late | late_at_2 | late_at_5
pub data Line { pupil: Pupil, day: Day, said: Said }
pub type Start = Int where 0 <= it <= 3  // in minutes after 08:00, as an arrival is

table Said.status(self) -> Str {
  :absent                   => "absent"
  :excused or :excused_at_1 => "excused"
  :present or :early        => "present"
  else                      => "late"
}

table Said.arrival(self) -> Int? {
  :early or :excused_at_1 => 1
  :late_at_2              => 2
  :late_at_5              => 5
  else                    => none
}

fn time_cell(arrival: Int?) -> Text { arrival.map(minute => "08:0{minute}") else "" }

pub fn Line.text(self) -> Text {
  "{@pupil.name},2027-01-0{@day},1,{@said.status()},{time_cell(@said.arrival())}\n"
}

// It keeps each system's lines as they were sent, and merges them only when it's asked.
pub data Model { starts: Map<Day, Start>, teachers: List<Line> = [], desk: List<Line> = [] }

pub fn lines_for(lines: [Line], day: Day, pupil: Pupil) -> List<Line> {
  lines.filter(line => line.day == day and line.pupil == pupil)
}

fn Model.start_on(self, day: Day) -> Start? {
  @starts.get(try @starts.keys().filter(from => from <= day).max())
}

pub fn Model.upload(edit self, teachers: [Line], desk: [Line]) -> Int {
  for line in teachers + desk {
    start = @start_on(line.day) else return 422
    if line.said is :late_at_2 and start > 2 { return 422 }
  }

  @teachers =
    @teachers.filter(line => lines_for(teachers, line.day, line.pupil).is_empty()) + teachers
  @desk = @desk.filter(line => lines_for(desk, line.day, line.pupil).is_empty()) + desk
  200
}

pub fn Model.change_schedule(edit self, from: Day, start: Start?) -> Int {
  var changed = copy self
  if start is some(minute) {
    changed.starts[from] = minute
  } else if changed.starts.swap_remove(from) is none {
    return 404
  }

  if (@teachers + @desk).any(line => changed.start_on(line.day) != @start_on(line.day)) {
    return 409
  }

  self = changed
  if start is none { 204 } else { 200 }
}

pub fn Model.delete_day(edit self, day: Day) -> Int {
  had_records = (@teachers + @desk).any(line => line.day == day)
  @teachers.retain(line => line.day != day)
  @desk.retain(line => line.day != day)
  if had_records { 204 } else { 404 }
}

// Returns the status and the arrival.
fn plain_merge(lines: [Line], start: Int) -> (Text, Int?)? {
  statuses = lines.map(line => "{line.said.status()}")
  timed = lines.filter(line => not (line.said is :excused_at_1 and start > 1))
  arrival = timed.filter_map(line => line.said.arrival()).min()
  status = try ["late", "present", "excused", "absent"].first_where(it => statuses.has(it))
  if status == "late" and (arrival else start) < start { return ("present", arrival) }
  ("{status}", arrival)
}

pub data Expected { day: Day, pupil: Pupil, csv_line: Text, is_conflict: Bool }

pub fn Model.records(self) -> List<Expected> {
  var records = List<Expected>()
  for day in 1..=3 {
    start = @start_on(day) else continue
    for pupil in Pupil.all {
      (teachers, desk) = (lines_for(@teachers, day, pupil), lines_for(@desk, day, pupil))
      (status, arrival) = plain_merge(teachers + desk, start) else continue
      minutes = if status == "late" and arrival is some(at) { "{at - start}" } else { "" }
      is_conflict = match (plain_merge(teachers, start), plain_merge(desk, start)) {
        (some(("late", some(first))), some(("late", some(second)))) => first != second
        (some((first, _)), some((second, _))) => first != second
        else => false
      }

      csv_line = "{pupil.name},2027-01-0{day},1,{status},{time_cell(arrival)},{minutes}"
      records.push(Expected { day, pupil, csv_line, is_conflict })
    }
  }

  records
}
