// The server on data that an earlier release saved.
import server/members
import server/rules
import server/saved_state
import server/saved_state_disk
import server/scenarios { power_loss, run_command, send_sigterm, start }
import ../entry { Source }
import ../export_file
import ../main
import ../state { database, State }
import ../upload as merging
import ./helpers {
  admin_settings, first_period, header, merged_rows, newcomer, open_school, records_in, rule,
  upload,
}

with scenarios

// Records that an earlier release saved under ids with spaces

// Saves an export as release 03f0195 did, which kept a no-break space in an id. Here ~ is one.
fn save_as_old_release(edit state: State, source: Source, file: Str) {
  var rows = export_file.read(source, file).rows
  for edit row in rows { row.slot.1 = row.slot.1.replace("~", "\u{a0}") }
  _ = merging.apply(edit state, rows) catch _ { panic("an old upload was refused") }
}

fn old_release() {
  (teachers, desk) = ("{Env.get("TEACHERS") else ""}", "{Env.get("DESK") else ""}")
  with saved_state.Store = saved_state_disk.open(database) {
    database.change(rules.no_caller(), (state, _) => {
      save_as_old_release(edit state, :class_register, header + teachers)
      save_as_old_release(edit state, :front_desk, header + desk)
    })
  }
}

fn old_or_new_release() -> u8 {
  if Env.args().is_empty() { return main.main() }
  old_release() catch _ { return 1 }
  0
}

pub fn with_two_releases(scene: fn()) {
  scenarios.run(old_or_new_release, settings: admin_settings, scene)
}

// Stops the server, and has the old release save these rows.
pub fn save_old_rows(teachers: Str, desk: Str) {
  send_sigterm()
  expect run_command("TEACHERS='{teachers}' DESK='{desk}' old").exit_code == 0
}

test "old records move to their trimmed ids, where rulings and uploads reach them" {
  teachers = first_period(["s1~,absent,", "s2~,absent,", "s3~,present,"])
  desk = first_period(["s1,excused,", "s2~,present,"])
  with_two_releases(() => {
    admin = open_school()
    save_old_rows(teachers + first_period(["s3,absent,"]), desk)
    for _ in 0..2 {
      start([])
      expect merged_rows(admin) == first_period(["s1,excused,,", "s2,present,,", "s3,absent,,"])
    }

    expect records_in(admin.get("/unsettled")) == ["s2,2027-01-07,1,present,,"]
    expect rule(admin, "s2", "1", "absent").status() == 200
    again = upload(admin, teachers.replace("~", "\u{a0}"), desk.replace("~", "\u{a0}"))
    expect again.int_at("lapsed") == 0
    expect merged_rows(admin) == first_period(["s1,excused,,", "s2,absent,,", "s3,present,,"])
  })
}

test "whatever fails as old records move, none is lost and no other changes" {
  teachers = first_period(["s1~,absent,", "s1~~,excused,", "~,absent,", "s2,absent,", "s~3,late,"])
  desk = first_period(["~s1,absent,", "s2~,present,", "s4~,late,08:20", "~s4,late,08:10"])
  with_two_releases(() => {
    admin = open_school()
    save_old_rows(teachers + "s1~,2027-01-08,2,present,", desk)
    simulate(() => start([]))
    power_loss()
    start([])
    expect records_in(admin.get("/register")).map(record => record.replace("\u{a0}", "~")) == [
      "s1,2027-01-07,1,excused,,",
      "s2,2027-01-07,1,present,,",
      "s4,2027-01-07,1,late,08:10,10",
      "s~3,2027-01-07,1,late,,",
      "~,2027-01-07,1,absent,,",
      "s1,2027-01-08,2,present,,",
    ]
  })
}

// Admins who share a role

// Adds three admins with one role, as an earlier release did.
fn add_old_admins() {
  with saved_state.Store = saved_state_disk.open(database) {
    members.add_admin_from_env("FIRST", "FIRST_PASSWORD", database, 1)
    members.add_admin_from_env("SECOND", "SECOND_PASSWORD", database, 1)
    members.add_admin_from_env("THIRD", "THIRD_PASSWORD", database, 1)
  }
}

fn main_on_old_data() -> u8 {
  add_old_admins() catch _ { return 1 }
  main.main()
}

test "an earlier release's admins can be removed by the later ones among them, and by a new one" {
  settings = [
    "FIRST=cy",
    "FIRST_PASSWORD=cy password",
    "SECOND=bo",
    "SECOND_PASSWORD=bo password",
    "THIRD=ann",
    "THIRD_PASSWORD=ann password",
    "ADMIN_NAME=dee",
    "ADMIN_PASSWORD=dee password",
  ]
  (by, at) = (each(0..4), each(0..4))
  scenarios.run(main_on_old_data, settings: settings, () => {
    admins = ["cy", "bo", "ann", "dee"].map(name => newcomer(name, true))
    expect admins[by].client.delete("/staff/{admins[at].id}").status()
      == if at < by { 204 } else { 403 }
  })
}
