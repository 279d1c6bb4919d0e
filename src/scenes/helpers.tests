// What the scenes in this folder share. A scene runs the real server on a simulated network, disk
// and clock.
import json
import multipart
import server/scenarios { Reply, TestClient, anonymous, as_user }
import ../main

// Starting and signing in

pub const admin_settings: [Str] = ["ADMIN_NAME=admin", "ADMIN_PASSWORD=admin password"]

pub fn with_server(scene: fn()) { scenarios.run(main.main, settings: admin_settings, scene) }

pub fn try_log_in(name: Str) -> Reply {
  anonymous().post("/login", "name={name}&password={name}+password", :form)
}

pub fn log_in(name: Str) -> TestClient { as_user(name).with_login(try_log_in(name)) }

pub data Person {
  name: Text,
  id: Text,
  client: TestClient,
  is_admin: Bool,
  is_removed: Bool = false,
}

// Returns the member who has just been added, signed in.
pub fn newcomer(name: Str, is_admin: Bool) -> Person {
  reply = try_log_in(name)
  Person { name, id: reply.text_at("id"), client: as_user(name).with_login(reply), is_admin }
}

// Returns the new member's id.
pub fn hire(admin: TestClient, name: Str) -> Text {
  new = json.object().put("name", name).put("password", "{name} password").finish()
  admin.post("/staff", new).text_at("id")
}

// Returns a client that sends a new key, and that key's id.
pub fn new_script(admin: TestClient, label: Str) -> (TestClient, Text) {
  made = admin.post(
    "/keys",
    json.object().put("label", label).put("password", "admin password").finish(),
  )
  (as_user(label).with_header("authorization", "Bearer {made.text_at("key")}"), made.text_at("id"))
}

// Schedules

pub const usual_periods = `[{"name":"1","start":"08:00"},{"name":"2","start":"09:00"}]`
pub const delayed_periods = `[{"name":"1","start":"08:10"},{"name":"2","start":"09:10"}]`
pub const longer_day: Text = usual_periods.replace("]", `,{"name":"3","start":"10:00"}]`)

pub fn set_schedule(client: TestClient, from: Str, periods: Str) -> Reply {
  client.put("/schedules/{from}", "\{\"periods\":{periods}}")
}

// Logs the admin in, and sets the usual schedule.
pub fn open_school(from: Str = "2027-01-01") -> TestClient {
  admin = log_in("admin")
  expect set_schedule(admin, from, usual_periods).status() == 200
  admin
}

// Uploads

pub const header = "student,date,period,status,arrival\n"

pub const teachers_rows = """
  s1,2027-01-07,1,absent,
  s2,2027-01-07,1,late,08:15
  s2,2027-01-07,2,present,
  s3,2027-01-07,1,absent,
  """

pub const desks_rows = """
  s4,2027-01-07,2,late,09:30
  s2,2027-01-07,1,late,08:12
  s1,2027-01-07,1,excused,
  s3,2027-01-07,1,absent,
  """

// Turns each `student,status,arrival` into a row for period 1 of 2027-01-07.
pub fn first_period(rows: [Text]) -> Text {
  rows.map(row => "{row.replace_first(",", ",2027-01-07,1,")}\n").join("")
}

pub fn export_part(field: Str, content: [u8]) -> multipart.Part {
  :file(field, "export.csv", "text/csv", content)
}

// A form with both exports, each of which has the header and these rows.
pub fn form_of(register_rows: Str, desk_rows: Str) -> multipart.EncodedForm {
  multipart.encode([
    export_part("class_register", header + register_rows),
    export_part("front_desk", header + desk_rows),
  ])
}

pub fn send_form(
  client: TestClient,
  form: multipart.EncodedForm,
  target: Str = "/uploads",
) -> Reply {
  client.with_header("content-type", form.content_type).call_with_bytes("POST", target, form.body)
}

pub fn upload(client: TestClient, register_rows: Str, desk_rows: Str) -> Reply {
  send_form(client, form_of(register_rows, desk_rows))
}

// Opens a school that has these rows, written as for `first_period`. Returns its admin.
pub fn school_with(register_rows: [Text], desk_rows: [Text] = []) -> TestClient {
  admin = open_school("2027-01-04")
  expect upload(admin, first_period(register_rows), first_period(desk_rows)).status() == 200
  admin
}

// Rulings

// The day is in January 2027, and `periods` are parted by spaces.
pub fn about(student: Str, periods: Str, day: Int) -> json.Writer {
  json.object()
    .put("student", student)
    .put("date", "2027-01-0{day}")
    .put("periods", periods.words().map(name => "{name}"))
}

// `said` is a status, or a status and an arrival, as in "late 08:10".
pub fn rule(
  client: TestClient,
  student: Str,
  periods: Str,
  said: Str,
  reason: Str = "A note",
  day: Int = 7,
) -> Reply {
  (status, arrival) = said.cut(' ')
  body = about(student, periods, day).put("status", status).put("reason", reason)
  client.post(
    "/rulings",
    if arrival is some(time) { body.put("arrival", time).finish() } else { body.finish() },
  )
}

pub fn withdraw(client: TestClient, student: Str, periods: Str, day: Int = 7) -> Reply {
  client.post("/rulings/withdraw", about(student, periods, day).finish())
}

// Reading replies

// A page of records, each as its line of the merged file.
pub fn records_in(page: Reply, list: Str = "records") -> List<Text> {
  fields = ["student", "date", "period", "status", "arrival", "late_minutes"]
  List.filled_by(page.int_at("{list}.size"), at => {
    cells = fields.map(field => {
      path = "{list}.{at}.{field}"
      match (field, page.json_at(path)) {
        ("arrival" | "late_minutes", "null") => ""
        ("late_minutes", number) => number
        else => page.text_at(path)
      }
    })

    cells.join(",")
  })
}

pub fn lapsed_in(reply: Reply) -> List<Text> { records_in(reply, "lapsed_records") }

pub fn counts_in(reply: Reply) -> (Int, Int, Int) {
  (reply.int_at("records"), reply.int_at("conflicts"), reply.int_at("lapsed"))
}

pub fn merged_rows(client: TestClient) -> Text {
  client.get("/register.csv").body.lines()[1..].map(line => "{line}\n").join("")
}

pub fn is_409_saying(reply: Reply, words: Str) -> Bool {
  reply.status() == 409 and reply.text_at("message").contains(words)
}
