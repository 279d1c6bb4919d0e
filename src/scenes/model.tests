// A plain model of the whole service, in a world that's small enough for rows to meet often. It's
// written from SPEC.md and NOTES.md, and mustn't call the server's code. A change returns the HTTP
// status that it should get.

pub type Day = Int where 1 <= it <= 3
pub type Pupil = ann | bo
pub type Said = absent | excused | excused_at_1 | present | early | late | late_at_2 | late_at_5
pub data Line { pupil: Pupil, day: Day, said: Said }
pub type Start = Int where 0 <= it <= 3  // in minutes after 08:00, as an arrival is

pub table Said.status(self) -> Str {
  :absent                   => "absent"
  :excused or :excused_at_1 => "excused"
  :present or :early        => "present"
  else                      => "late"
}

pub table Said.arrival(self) -> Int? {
  :early or :excused_at_1 => 1
  :late_at_2              => 2
  :late_at_5              => 5
  else                    => none
}

pub fn time_cell(arrival: Int?) -> Text { arrival.map(minute => "08:0{minute}") else "" }

pub fn Line.text(self) -> Text {
  "{@pupil.name},2027-01-0{@day},1,{@said.status()},{time_cell(@said.arrival())}\n"
}

// It keeps each system's lines as they were sent, and merges them only when it's asked. A ruling is
// a line too.
pub data Model {
  starts: Map<Day, Start>,
  teachers: List<Line> = [],
  desk: List<Line> = [],
  standing: List<Line> = [],
  lapsed: List<Line> = [],
}

pub fn lines_for(lines: [Line], day: Day, pupil: Pupil) -> List<Line> {
  lines.filter(line => line.day == day and line.pupil == pupil)
}

fn Model.start_on(self, day: Day) -> Start? {
  @starts.get(try @starts.keys().filter(from => from <= day).max())
}

pub fn Model.accepts(self, line: Line) -> Bool {
  start = @start_on(line.day) else return false
  not (line.said is :late_at_2 and start > 2)
}

pub fn Model.upload(edit self, teachers: [Line], desk: [Line]) -> Int {
  if not (teachers + desk).all(line => @accepts(line)) { return 422 }
  before = copy self
  @teachers =
    @teachers.filter(line => lines_for(teachers, line.day, line.pupil).is_empty()) + teachers
  @desk = @desk.filter(line => lines_for(desk, line.day, line.pupil).is_empty()) + desk
  for ruling in before.standing {
    (day, pupil) = (ruling.day, ruling.pupil)
    is_caught_up = @shown(@teachers + @desk, day, pupil) == ruling.said.shown()
    is_overtaken = @systems(day, pupil) != before.systems(day, pupil) and not is_caught_up
    if is_overtaken or (ruling.said is :absent and @is_excused(day, pupil)) {
      @standing.retain(line => line != ruling)
      @lapsed.push(ruling)
    }
  }

  200
}

// Lines that were saved under untrimmed ids count as an upload, but only where the trimmed id has
// nothing from their system.
pub fn Model.move_old(edit self, teachers: [Line], desk: [Line]) {
  new_teachers = teachers.filter(line => lines_for(@teachers, line.day, line.pupil).is_empty())
  new_desk = desk.filter(line => lines_for(@desk, line.day, line.pupil).is_empty())
  _ = @upload(new_teachers, new_desk)
}

// Whether either system's newest lines include an excuse.
fn Model.is_excused(self, day: Day, pupil: Pupil) -> Bool {
  lines_for(@teachers + @desk, day, pupil).any(line => line.said.status() == "excused")
}

pub fn Model.rule(edit self, ruling: Line) -> Int {
  Line { pupil, day, said } = ruling
  if said is :early | :excused_at_1 { return 400 }
  statuses = @statuses(day, pupil)
  if statuses.is_empty() { return 404 }
  if said is :absent and @is_excused(day, pupil) { return 409 }
  if statuses == ["late", "late"] { return 409 }
  if said is :late_at_2 and @start_on(day) == 3 { return 409 }
  _ = @withdraw(day, pupil)
  @standing.push(ruling)
  200
}

pub fn Model.withdraw(edit self, day: Day, pupil: Pupil) -> Int {
  if lines_for(@standing + @lapsed, day, pupil).is_empty() { return 404 }
  @standing.retain(line => line.day != day or line.pupil != pupil)
  @lapsed.retain(line => line.day != day or line.pupil != pupil)
  204
}

pub fn Model.change_schedule(edit self, from: Day, start: Start?) -> Int {
  var changed = copy self
  if start is some(minute) {
    changed.starts[from] = minute
  } else if changed.starts.swap_remove(from) is none {
    return 404
  }

  if (@teachers + @desk).any(line => changed.start_on(line.day) != @start_on(line.day)) {
    return 409
  }

  self = changed
  if start is none { 204 } else { 200 }
}

pub fn Model.delete_day(edit self, day: Day) -> Int {
  had_records = (@teachers + @desk).any(line => line.day == day)
  @teachers.retain(line => line.day != day)
  @desk.retain(line => line.day != day)
  for pupil in Pupil.all { _ = @withdraw(day, pupil) }
  if had_records { 204 } else { 404 }
}

// Returns the status and the arrival.
fn plain_merge(lines: [Line], start: Int) -> (Text, Int?)? {
  statuses = lines.map(line => "{line.said.status()}")
  timed = lines.filter(line => not (line.said is :excused_at_1 and start > 1))
  arrival = timed.filter_map(line => line.said.arrival()).min()
  status = try ["late", "present", "excused", "absent"].first_where(it => statuses.has(it))
  if status == "late" and (arrival else start) < start { return ("present", arrival) }
  ("{status}", arrival)
}

fn Said.shown(self) -> (Text, Int?) { ("{@status()}", @arrival()) }

fn Model.shown(self, lines: [Line], day: Day, pupil: Pupil) -> (Text, Int?)? {
  plain_merge(lines_for(lines, day, pupil), try @start_on(day))
}

// What the lists show for each system.
fn Model.systems(self, day: Day, pupil: Pupil) -> List<(Text, Int?)?> {
  [@shown(@teachers, day, pupil), @shown(@desk, day, pupil)]
}

fn Model.statuses(self, day: Day, pupil: Pupil) -> List<Text> {
  @systems(day, pupil).filter_map(shown => (try shown).0).sorted()
}

pub data Expected { day: Day, pupil: Pupil, csv_line: Text, is_conflict: Bool, is_unsettled: Bool }

pub fn Model.records(self) -> List<Expected> {
  var records = List<Expected>()
  for day in 1..=3 {
    start = @start_on(day) else continue
    for pupil in Pupil.all {
      (teachers, desk) = (lines_for(@teachers, day, pupil), lines_for(@desk, day, pupil))
      merged = plain_merge(teachers + desk, start) else continue
      standing = lines_for(@standing, day, pupil)
      (status, arrival) = standing.first()?.said.shown() else merged
      minutes = if status == "late" and arrival is some(at) { "{at - start}" } else { "" }
      is_conflict = match (plain_merge(teachers, start), plain_merge(desk, start)) {
        (some(("late", some(first))), some(("late", some(second)))) => first != second
        (some((first, _)), some((second, _))) => first != second
        else => false
      }

      statuses = @statuses(day, pupil)
      is_routine = statuses == ["absent", "excused"] or statuses == ["late", "late"]
      is_unsettled = not lines_for(@lapsed, day, pupil).is_empty()
        or (is_conflict and standing.is_empty() and not is_routine)
      csv_line = "{pupil.name},2027-01-0{day},1,{status},{time_cell(arrival)},{minutes}"
      records.push(Expected { day, pupil, csv_line, is_conflict, is_unsettled })
    }
  }

  records
}

// The records whose rulings stood before, and have now lapsed. There can't be 100 in this world.
pub fn Model.lapsed_since(self, before: Model) -> List<Expected> {
  @records().filter(it => {
    not lines_for(before.standing, it.day, it.pupil).is_empty()
      and not lines_for(@lapsed, it.day, it.pupil).is_empty()
  })
}
