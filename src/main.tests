// These tests run the real server on a simulated network, disk and clock.
import json
import tasks
import server/access_test { Customer }
import server/request_search
import server/rules
import server/scenarios {
  TestClient, anonymous, as_user, fill_in_path, move_clock, power_loss, run_command, send_sigterm,
  served_routes, start,
}
import server/two_worlds
import ./entry { Source }
import ./export_file
import ./state { State }
import ./upload as merging
import ./model { Day, Line, lines_for, Model, Pupil, Said, Start, time_cell }
import ./scenes/helpers {
  admin_settings, desks_rows, first_period, header, hire, log_in, merged_rows, new_script,
  open_school, records_in, rule, set_schedule, teachers_rows, try_log_in, upload, usual_periods,
  with_server, withdraw,
}
import ./scenes/office { Office, office_with_disputes, skipped, upload_news }

with scenarios

// Staff

test "staff can work until the admin removes them" {
  with_server(() => {
    admin = open_school()
    id = hire(admin, "ann")
    ann = log_in("ann")
    expect upload(ann, teachers_rows, desks_rows).status() == 200
    expect ann.post("/staff", `{"name":"bo","password":"bo password"}`).status() == 403

    expect admin.delete("/staff/{id}").status() == 204
    expect ann.get("/register").status() == 401
    expect admin.get("/register").int_at("records.size") == 5
    expect admin.get("/staff").int_at("staff.size") == 1
  })
}

test "the admin can't remove themselves" {
  with_server(() => {
    admin = log_in("admin")
    id = admin.get("/staff").text_at("staff.0.id")
    expect admin.delete("/staff/{id}").status() == 403
  })
}

test "a new password needs the old one, and ends the old sessions" {
  with_server(() => {
    admin = log_in("admin")
    change = `{"old_password":"admin password","new_password":"something longer"}`
    expect admin.post("/password", change.replace("admin", "wrong")).status() == 403
    renewed = as_user("admin").with_login(admin.post("/password", change))
    expect admin.get("/register").status() == 401
    expect renewed.get("/register").status() == 200
  })
}

// District scripts

test "a script uploads and downloads with a key, until it's revoked" {
  with_server(() => {
    admin = open_school()
    (script, id) = new_script(admin, "nightly")
    expect upload(script, teachers_rows, desks_rows).status() == 200
    expect script.get("/register.csv").body.lines().size == 6
    expect script.get("/conflicts").status() == 401
    expect admin.get("/keys").text_at("keys.0.label") == "nightly"

    expect admin.delete("/keys/{id}").status() == 204
    expect upload(script, teachers_rows, desks_rows).status() == 401
    expect script.get("/register.csv").status() == 401
  })
}

test "a key needs the admin's password, and outlasts a change of it" {
  with_server(() => {
    admin = open_school()
    expect admin.post("/keys", `{"label":"nightly","password":"a wrong guess"}`).status() == 403
    (script, _) = new_script(admin, "nightly")
    change = `{"old_password":"admin password","new_password":"something longer"}`
    expect admin.post("/password", change).status() == 200
    expect upload(script, teachers_rows, desks_rows).status() == 200
  })
}

// Replacing an admin

fn restart_with_admin(name: Str) {
  start(["ADMIN_NAME={name}", "ADMIN_PASSWORD={name} password"])
}

test "an admin who is added at a start removes the old one for good, and the keys still work" {
  with_server(() => {
    admin = open_school()
    (script, _) = new_script(admin, "nightly")
    restart_with_admin("second")
    second = log_in("second")
    staff = admin.get("/staff")
    (admin_id, second_id) = (staff.text_at("staff.0.id"), staff.text_at("staff.1.id"))
    expect admin.delete("/staff/{second_id}").status() == 403
    expect second.delete("/staff/{second_id}").status() == 403

    expect second.delete("/staff/{admin_id}").status() == 204
    expect admin.get("/register").status() == 401
    expect try_log_in("admin").status() == 401
    expect script.get("/register.csv").status() == 200

    restart_with_admin("admin")
    expect try_log_in("admin").status() == 401
    expect second.get("/staff").json_at("staff")
      == "[{json.object().put("id", second_id).put("name", "second").put("is_admin", true).finish()}]"
  })
}

data Person { name: Text, id: Text, client: TestClient, is_admin: Bool, is_removed: Bool = false }

// Returns the member who has just been added, signed in.
fn newcomer(name: Str, is_admin: Bool) -> Person {
  reply = try_log_in(name)
  Person { name, id: reply.text_at("id"), client: as_user(name).with_login(reply), is_admin }
}

fn removal_status(caller: Person, target: Person, target_is_earlier: Bool) -> Int {
  if caller.is_removed { return 401 }
  if not caller.is_admin { return 403 }
  if target.is_removed { return 404 }
  if target_is_earlier or not target.is_admin { 204 } else { 403 }
}

type Joiner = clerk | admin | admin_with_clock_set_back

// Three people join the first admin. One of the four tries to remove everyone, and then they all
// do.
test "an admin can remove just the clerks and the earlier admins" {
  set_time_limit(120s)
  joiners = [each(Joiner.all), each(Joiner.all), each(Joiner.all)]
  callers = [each(0..4), 0, 1, 2, 3]
  with_server(() => {
    var people: List<Person> = [newcomer("admin", true)], newest_admin = 0
    for joiner in joiners {
      name = "member{9 - people.size}"  // so that the names aren't in the order of joining
      if joiner is :clerk {
        _ = hire(people[0].client, name)
      } else {
        if joiner is :admin_with_clock_set_back { move_clock(-2h) }
        restart_with_admin(name)
        newest_admin = people.size
      }

      people.push(newcomer(name, joiner is not :clerk))
    }

    for by in callers {
      for at in 0..people.size {
        (caller, target) = (people[by], people[at])
        status = removal_status(caller, target, target_is_earlier: at < by)
        expect caller.client.delete("/staff/{target.id}").status() == status
        if status == 204 { people[at].is_removed = true }
      }
    }

    // The harms: the newest admin is shut out, or someone who was removed still gets in.
    expect people[newest_admin].client.get("/staff").status() == 200
    power_loss()
    start([])
    for person in people {
      status = if person.is_removed { 401 } else { 200 }
      expect person.client.get("/register").status() == status
      expect try_log_in(person.name).status() == status
    }
  })
}

// Adds three admins with one role, as an earlier release did.
fn add_old_admins() {
  with saved_state.Store = saved_state_disk.open(database) {
    members.add_admin_from_env("FIRST", "FIRST_PASSWORD", database, 1)
    members.add_admin_from_env("SECOND", "SECOND_PASSWORD", database, 1)
    members.add_admin_from_env("THIRD", "THIRD_PASSWORD", database, 1)
  }
}

fn main_on_old_data() -> u8 {
  add_old_admins() catch _ { return 1 }
  main()
}

test "an earlier release's admins can be removed by the later ones among them, and by a new one" {
  settings = [
    "FIRST=cy",
    "FIRST_PASSWORD=cy password",
    "SECOND=bo",
    "SECOND_PASSWORD=bo password",
    "THIRD=ann",
    "THIRD_PASSWORD=ann password",
    "ADMIN_NAME=dee",
    "ADMIN_PASSWORD=dee password",
  ]
  (by, at) = (each(0..4), each(0..4))
  scenarios.run(main_on_old_data, settings: settings, () => {
    admins = ["cy", "bo", "ann", "dee"].map(name => newcomer(name, true))
    expect admins[by].client.delete("/staff/{admins[at].id}").status()
      == if at < by { 204 } else { 403 }
  })
}

test "every route refuses an admin who has been removed" {
  with_server(() => {
    admin = newcomer("admin", true)
    restart_with_admin("second")
    second = newcomer("second", true)
    expect second.client.delete("/staff/{admin.id}").status() == 204
    expect not served_routes().is_empty()
    for (method, pattern) in served_routes() {
      if pattern == "/login" or pattern == "/healthz" { continue }
      for path in fill_in_path(pattern, ["2027-01-07", second.id]) {
        expect admin.client.call(method, path, "").status() == 401
      }
    }
  })
}

fn staff_and_keys(admin: TestClient) -> Text { admin.get("/staff").body + admin.get("/keys").body }

// README.md says to check the staff and keys after a removal, so nothing may slip in later.
test "an admin who races with their removal adds nothing after it, and can't strike first" {
  with_server(() => {
    thief = newcomer("admin", true)
    restart_with_admin("second")
    second = newcomer("second", true)
    seen = simulate(only: [], () => tasks.map_index(4, i => match i {
      0 => {
        expect second.client.delete("/staff/{thief.id}").status() == 204
        staff_and_keys(second.client)
      }
      1 => thief.client.post("/staff", `{"name":"bo","password":"bo password"}`).body
      2 => thief.client.post("/keys", `{"label":"spare","password":"admin password"}`).body
      else => thief.client.delete("/staff/{second.id}").body
    }))

    expect staff_and_keys(second.client) == seen[0]
  })
}

// Records that an earlier release saved under ids with spaces

// Saves an export as release 03f0195 did, which kept a no-break space in an id. Here ~ is one.
fn save_as_old_release(edit state: State, source: Source, file: Str) {
  var rows = export_file.read(source, file).rows
  for edit row in rows { row.slot.1 = row.slot.1.replace("~", "\u{a0}") }
  _ = merging.apply(edit state, rows) catch _ { panic("an old upload was refused") }
}

fn old_release() {
  (teachers, desk) = ("{Env.get("TEACHERS") else ""}", "{Env.get("DESK") else ""}")
  with saved_state.Store = saved_state_disk.open(database) {
    database.change(rules.no_caller(), (state, _) => {
      save_as_old_release(edit state, :class_register, header + teachers)
      save_as_old_release(edit state, :front_desk, header + desk)
    })
  }
}

fn old_or_new_release() -> u8 {
  if Env.args().is_empty() { return main() }
  old_release() catch _ { return 1 }
  0
}

fn with_two_releases(scene: fn()) {
  scenarios.run(old_or_new_release, settings: admin_settings, scene)
}

// Stops the server, and has the old release save these rows.
fn save_old_rows(teachers: Str, desk: Str) {
  send_sigterm()
  expect run_command("TEACHERS='{teachers}' DESK='{desk}' old").exit_code == 0
}

test "old records move to their trimmed ids, where rulings and uploads reach them" {
  teachers = first_period(["s1~,absent,", "s2~,absent,", "s3~,present,"])
  desk = first_period(["s1,excused,", "s2~,present,"])
  with_two_releases(() => {
    admin = open_school()
    save_old_rows(teachers + first_period(["s3,absent,"]), desk)
    for _ in 0..2 {
      start([])
      expect merged_rows(admin) == first_period(["s1,excused,,", "s2,present,,", "s3,absent,,"])
    }

    expect records_in(admin.get("/unsettled")) == ["s2,2027-01-07,1,present,,"]
    expect rule(admin, "s2", "1", "absent").status() == 200
    again = upload(admin, teachers.replace("~", "\u{a0}"), desk.replace("~", "\u{a0}"))
    expect again.int_at("lapsed") == 0
    expect merged_rows(admin) == first_period(["s1,excused,,", "s2,absent,,", "s3,present,,"])
  })
}

test "whatever fails as old records move, none is lost and no other changes" {
  teachers = first_period(["s1~,absent,", "s1~~,excused,", "~,absent,", "s2,absent,", "s~3,late,"])
  desk = first_period(["~s1,absent,", "s2~,present,", "s4~,late,08:20", "~s4,late,08:10"])
  with_two_releases(() => {
    admin = open_school()
    save_old_rows(teachers + "s1~,2027-01-08,2,present,", desk)
    simulate(() => start([]))
    power_loss()
    start([])
    expect records_in(admin.get("/register")).map(record => record.replace("\u{a0}", "~")) == [
      "s1,2027-01-07,1,excused,,",
      "s2,2027-01-07,1,present,,",
      "s4,2027-01-07,1,late,08:10,10",
      "s~3,2027-01-07,1,late,,",
      "~,2027-01-07,1,absent,,",
      "s1,2027-01-08,2,present,,",
    ]
  })
}

// The whole server against a plain model. This covers what lies between the proved parts: the
// form, the routes, the indexes and the disk.

type Lines = List<Line> where it.size <= 6

// A line that the old release saved with no-break spaces around its id.
type Padding = after | before | both_ends | two_after
data OldLine { line: Line, padding: Padding }
type OldLines = List<OldLine> where it.size <= 6

fn OldLine.text(self) -> Text {
  text = @line.text()
  match @padding {
    :after => text.replace_first(",", "~,")
    :before => "~{text}"
    :both_ends => "~ {text.replace_first(",", " ~,")}"
    :two_after => text.replace_first(",", "~~,")
  }
}

type Action =
  | upload(Lines, Lines)
  | set_schedule(Day, Start)
  | delete_schedule(Day)
  | delete_day(Day)
  | rule(Line)
  | withdraw(Day, Pupil)
  | cut_power
  | start_on_old_records(OldLines, OldLines)

type Actions = List<Action> where it.size <= 14

fn act(admin: TestClient, edit model: Model, action: Action) {
  match action {
    :upload(teachers, desk) => {
      reply =
        upload(admin, teachers.map(it => it.text()).join(""), desk.map(it => it.text()).join(""))
      before = copy model
      status = model.upload(teachers, desk)
      expect reply.status() == status
      if status != 200 { return }
      sent =
        model.records().filter(it => not lines_for(teachers + desk, it.day, it.pupil).is_empty())
      expect reply.int_at("records") == sent.size
      expect reply.int_at("conflicts") == sent.count(it => it.is_conflict)
      expect reply.int_at("lapsed") == model.lapsed.size - before.lapsed.size
      expect records_in(reply, "lapsed_records")
        == model.lapsed_since(before).map(it => it.csv_line)
    }
    :set_schedule(day, start) => {
      reply =
        set_schedule(admin, "2027-01-0{day}", `[{"name":"1","start":"08:0` + "{start}" + `"}]`)
      status = model.change_schedule(day, start)
      expect reply.status() == status
    }
    :delete_schedule(day) => {
      status = model.change_schedule(day, none)
      expect admin.delete("/schedules/2027-01-0{day}").status() == status
    }
    :delete_day(day) => {
      status = model.delete_day(day)
      expect admin.delete("/register/2027-01-0{day}").status() == status
    }
    :rule(line) => {
      said = "{line.said.status()} {time_cell(line.said.arrival())}"
      status = model.rule(line)
      expect rule(admin, line.pupil.name, "1", said.trim(), day: line.day).status() == status
    }
    :withdraw(day, pupil) => {
      status = model.withdraw(day, pupil)
      expect withdraw(admin, pupil.name, "1", day).status() == status
    }
    :cut_power => {
      power_loss()
      start([])
    }
    :start_on_old_records(teachers, desk) => {
      saved = [teachers, desk].map(lines => lines.filter(it => model.accepts(it.line)))
      files = saved.map(lines => lines.map(it => it.text()).join(""))
      save_old_rows(files[0], files[1])
      start([])
      model.move_old(saved[0].map(it => it.line), saved[1].map(it => it.line))
    }
  }
}

fn compare_with_model(actions: [Action]) {
  with_two_releases(() => {
    admin = log_in("admin")
    var model = Model { starts: Map() }
    act(admin, edit model, :set_schedule(1, 2))
    for action in actions {
      act(admin, edit model, action)
      records = model.records()
      lines = records.map(it => it.csv_line)
      expect admin.get("/register.csv").body.lines()[1..].join("\n") == lines.join("\n")
      for (path, listed) in [
        ("/register", records),
        ("/conflicts", records.filter(it => it.is_conflict)),
        ("/unsettled", records.filter(it => it.is_unsettled)),
      ] {
        expect records_in(admin.get(path)) == listed.map(it => it.csv_line)
        expect records_in(admin.get("{path}?student=bo"))
          == listed.filter(it => it.pupil is :bo).map(it => it.csv_line)
      }
    }
  })
}

test "the server agrees with a plain model" (actions: Actions) { compare_with_model(actions) }

// Above, a ruling seldom meets a later upload of its own record. Here there's only one record.
type Sayings = List<Said> where it.size <= 3
type Step = upload(Sayings, Sayings) | rule(Said) | withdraw
type Steps = List<Step> where it.size <= 20

fn line_of(said: Said) -> Line { Line { pupil: :bo, day: 1, said } }

test "one record's rulings and uploads agree with the model, in any order" (steps: Steps) {
  compare_with_model(steps.map(step => match step {
    :upload(teacher, desk) => Action.upload(teacher.map(line_of), desk.map(line_of))
    :rule(said) => Action.rule(line_of(said))
    :withdraw => Action.withdraw(1, :bo)
  }))
}

fn padded(sayings: Sayings) -> OldLines {
  List.filled_by(sayings.size, at => OldLine {
    line: line_of(sayings[at]),
    padding: Padding.all[at],
  })
}

test "old records that meet a record and its ruling agree with the model" (
  teacher: Said?,
  desk: Said?,
  ruling: Said,
  old_teachers: Sayings,
  old_desk: Sayings,
) {
  compare_with_model([
    :upload(
      if teacher is some(said) { [line_of(said)] } else { [] },
      if desk is some(said) { [line_of(said)] } else { [] },
    ),
    :rule(line_of(ruling)),
    :start_on_old_records(padded(old_teachers), padded(old_desk)),
    :rule(line_of(:absent)),
  ])
}

// Each system's rows are replaced in turn, with a try at ruling absent before and after.
test "whichever row is beside an excuse, rulings of absent agree with the model" {
  set_time_limit(120s)
  pair: Lines = [line_of(each(Said.all)), line_of(each(Said.excused, Said.excused_at_1))]
  (other, absent) = (pair[0], Action.rule(line_of(:absent)))
  compare_with_model([
    :upload([other], []),
    absent,
    :upload(pair, []),
    absent,
    :upload([], pair.reversed()),
    :upload([other], []),
    absent,
    :upload([], [other]),
    absent,
  ])
}

// Every route

// Everyone works for the same school, so the two customers that the tests ask for share everything.
fn set_up_customer(name: Str) -> Customer {
  admin = open_school()
  _ = hire(admin, name)
  spare_id = hire(admin, "{name}-spare")
  clerk = log_in(name)
  (script, _) = new_script(admin, "{name}-script")
  (revoked, revoked_id) = new_script(admin, "{name}-revoked")
  expect upload(clerk, "{name},2027-01-07,1,absent,", "{name},2027-01-07,1,excused,").status()
    == 200
  expect upload(clerk, "{name},2027-01-07,2,absent,", "{name},2027-01-07,2,present,").status()
    == 200
  expect rule(clerk, name, "1 2", "late 09:10", "A note about {name}").status() == 200
  expect withdraw(clerk, name, "1 2").status() == 204
  for said in ["excused", "present"] {
    expect rule(clerk, name, "1", said, "A note about {name}").status() == 200
  }

  expect rule(clerk, name, "2", "absent", "A note about {name}").status() == 200
  expect withdraw(clerk, name, "2").status() == 204

  // The records fall under this schedule, which leaves the first one free to be deleted.
  expect set_schedule(admin, "2027-01-07", usual_periods).status() == 200
  change = json.object()
    .put("old_password", "{name}-spare password")
    .put("new_password", "something longer")
  spare =
    as_user("{name}-spare").with_login(log_in("{name}-spare").post("/password", change.finish()))
  expect admin.delete("/staff/{spare_id}").status() == 204
  expect admin.delete("/keys/{revoked_id}").status() == 204
  Customer {
    people: [admin, clerk, script],
    refused: [
      (clerk, "/staff/*"),
      (clerk, "/keys/*"),
      (clerk, "DELETE /register/*"),
      (script, "/* except /uploads /register.csv /login /healthz"),
      (spare, "/* except /login /healthz"),
      (revoked, "/* except /login /healthz"),
    ],
  }
}

test "each route refuses those who may not use it" {
  set_time_limit(5m)
  access_test.run(with_server, set_up_customer, [:shared("/*")])
}

test "an outsider can't tell what was uploaded, or whether anything was" {
  two_worlds.run(with_server, worlds => {
    admin = open_school()
    id = hire(admin, "ann")
    former_clerk = log_in("ann")
    (former_script, key_id) = new_script(admin, "nightly")
    expect admin.delete("/staff/{id}").status() == 204
    expect admin.delete("/keys/{key_id}").status() == 204
    outsiders = [anonymous(), former_clerk, former_script]
    _ = worlds.secretly(
      owner: admin,
      outsiders: outsiders,
      () => upload(admin, teachers_rows, desks_rows),
    )
    for outsider in outsiders { expect rule(outsider, "s1", "1", "absent").status() == 401 }
  })
}

test "a script with a live key can't tell what a ruling's reason is" {
  two_worlds.run(with_server, worlds => {
    Office { ann, script, .. } = office_with_disputes()
    _ = worlds.secretly_either(
      owner: ann,
      outsiders: [script, anonymous()],
      () => rule(ann, "s1", "1", "absent", skipped),
      () => rule(ann, "s1", "1", "absent", "Sent home"),
    )
    for outsider in [script, anonymous()] {
      expect rule(outsider, "s1", "1", "absent").status() == 401
      expect outsider.delete("/schedules/2027-01-01").status() == 401
    }

    expect upload_news(script).int_at("lapsed") == 1
  })
}

test "no sequence of requests breaks a rule or gets a 500" (seed: request_search.Seed) {
  request_search.run(with_server, seed, set_up_customer)
}
