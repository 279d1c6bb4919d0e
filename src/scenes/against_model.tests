// The whole server against a plain model. This covers what lies between the proved parts: the
// form, the routes, the indexes and the disk.
import server/scenarios { TestClient, power_loss, start }
import ./model { Day, Line, lines_for, Model, Pupil, Said, Start, time_cell }
import ./helpers { log_in, records_in, rule, set_schedule, upload, withdraw }
import ./old_data { save_old_rows, with_two_releases }

with scenarios

type Lines = List<Line> where it.size <= 6

// A line that the old release saved with no-break spaces around its id.
type Padding = after | before | both_ends | two_after
data OldLine { line: Line, padding: Padding }
type OldLines = List<OldLine> where it.size <= 6

fn OldLine.text(self) -> Text {
  text = @line.text()
  match @padding {
    :after => text.replace_first(",", "~,")
    :before => "~{text}"
    :both_ends => "~ {text.replace_first(",", " ~,")}"
    :two_after => text.replace_first(",", "~~,")
  }
}

type Action =
  | upload(Lines, Lines)
  | set_schedule(Day, Start)
  | delete_schedule(Day)
  | delete_day(Day)
  | rule(Line)
  | withdraw(Day, Pupil)
  | cut_power
  | start_on_old_records(OldLines, OldLines)

type Actions = List<Action> where it.size <= 14

fn act(admin: TestClient, edit model: Model, action: Action) {
  match action {
    :upload(teachers, desk) => {
      reply =
        upload(admin, teachers.map(it => it.text()).join(""), desk.map(it => it.text()).join(""))
      before = copy model
      status = model.upload(teachers, desk)
      expect reply.status() == status
      if status != 200 { return }
      sent =
        model.records().filter(it => not lines_for(teachers + desk, it.day, it.pupil).is_empty())
      expect reply.int_at("records") == sent.size
      expect reply.int_at("conflicts") == sent.count(it => it.is_conflict)
      expect reply.int_at("lapsed") == model.lapsed.size - before.lapsed.size
      expect records_in(reply, "lapsed_records")
        == model.lapsed_since(before).map(it => it.csv_line)
    }
    :set_schedule(day, start) => {
      reply =
        set_schedule(admin, "2027-01-0{day}", `[{"name":"1","start":"08:0` + "{start}" + `"}]`)
      status = model.change_schedule(day, start)
      expect reply.status() == status
    }
    :delete_schedule(day) => {
      status = model.change_schedule(day, none)
      expect admin.delete("/schedules/2027-01-0{day}").status() == status
    }
    :delete_day(day) => {
      status = model.delete_day(day)
      expect admin.delete("/register/2027-01-0{day}").status() == status
    }
    :rule(line) => {
      said = "{line.said.status()} {time_cell(line.said.arrival())}"
      status = model.rule(line)
      expect rule(admin, line.pupil.name, "1", said.trim(), day: line.day).status() == status
    }
    :withdraw(day, pupil) => {
      status = model.withdraw(day, pupil)
      expect withdraw(admin, pupil.name, "1", day).status() == status
    }
    :cut_power => {
      power_loss()
      start([])
    }
    :start_on_old_records(teachers, desk) => {
      saved = [teachers, desk].map(lines => lines.filter(it => model.accepts(it.line)))
      files = saved.map(lines => lines.map(it => it.text()).join(""))
      save_old_rows(files[0], files[1])
      start([])
      model.move_old(saved[0].map(it => it.line), saved[1].map(it => it.line))
    }
  }
}

fn compare_with_model(actions: [Action]) {
  with_two_releases(() => {
    admin = log_in("admin")
    var model = Model { starts: Map() }
    act(admin, edit model, :set_schedule(1, 2))
    for action in actions {
      act(admin, edit model, action)
      records = model.records()
      lines = records.map(it => it.csv_line)
      expect admin.get("/register.csv").body.lines()[1..].join("\n") == lines.join("\n")
      for (path, listed) in [
        ("/register", records),
        ("/conflicts", records.filter(it => it.is_conflict)),
        ("/unsettled", records.filter(it => it.is_unsettled)),
      ] {
        expect records_in(admin.get(path)) == listed.map(it => it.csv_line)
        expect records_in(admin.get("{path}?student=bo"))
          == listed.filter(it => it.pupil is :bo).map(it => it.csv_line)
      }
    }
  })
}

test "the server agrees with a plain model" (actions: Actions) { compare_with_model(actions) }

// Above, a ruling seldom meets a later upload of its own record. Here there's only one record.
type Sayings = List<Said> where it.size <= 3
type Step = upload(Sayings, Sayings) | rule(Said) | withdraw
type Steps = List<Step> where it.size <= 20

fn line_of(said: Said) -> Line { Line { pupil: :bo, day: 1, said } }

test "one record's rulings and uploads agree with the model, in any order" (steps: Steps) {
  compare_with_model(steps.map(step => match step {
    :upload(teacher, desk) => Action.upload(teacher.map(line_of), desk.map(line_of))
    :rule(said) => Action.rule(line_of(said))
    :withdraw => Action.withdraw(1, :bo)
  }))
}

fn padded(sayings: Sayings) -> OldLines {
  List.filled_by(sayings.size, at => OldLine {
    line: line_of(sayings[at]),
    padding: Padding.all[at],
  })
}

test "old records that meet a record and its ruling agree with the model" (
  teacher: Said?,
  desk: Said?,
  ruling: Said,
  old_teachers: Sayings,
  old_desk: Sayings,
) {
  compare_with_model([
    :upload(
      if teacher is some(said) { [line_of(said)] } else { [] },
      if desk is some(said) { [line_of(said)] } else { [] },
    ),
    :rule(line_of(ruling)),
    :start_on_old_records(padded(old_teachers), padded(old_desk)),
    :rule(line_of(:absent)),
  ])
}

// Each system's rows are replaced in turn, with a try at ruling absent before and after.
test "whichever row is beside an excuse, rulings of absent agree with the model" {
  set_time_limit(120s)
  pair: Lines = [line_of(each(Said.all)), line_of(each(Said.excused, Said.excused_at_1))]
  (other, absent) = (pair[0], Action.rule(line_of(:absent)))
  compare_with_model([
    :upload([other], []),
    absent,
    :upload(pair, []),
    absent,
    :upload([], pair.reversed()),
    :upload([other], []),
    absent,
    :upload([], [other]),
    absent,
  ])
}
