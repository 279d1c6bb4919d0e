// The three lists: GET /register, /conflicts and /unsettled.
import server/scenarios
import ./helpers { desks_rows, open_school, records_in, teachers_rows, upload, with_server }

with scenarios

test "the register is read by days and in pages" {
  with_server(() => {
    admin = open_school()
    rows = [4, 5, 6, 7].map(day => "s{day},2027-01-0{day},1,absent,\n").join("")
    expect upload(admin, rows, "").status() == 200
    path = "/register?from=2027-01-05&to=2027-01-06&limit=1"
    first = admin.get(path)
    second = admin.get("{path}&cursor={first.text_at("next")}")
    expect records_in(first) + records_in(second)
      == ["s5,2027-01-05,1,absent,,", "s6,2027-01-06,1,absent,,"]
    expect second.json_at("next") == "null"
    expect admin.get("/register?from=2027-01-06&to=2027-01-05").status() == 400
    expect admin.get("/register?from=monday").status() == 400
  })
}

// Conflicts

test "a conflict shows both systems' records, until a correction settles it" {
  with_server(() => {
    admin = open_school()
    expect upload(admin, teachers_rows, desks_rows).status() == 200
    conflicts = admin.get("/conflicts?from=2027-01-07&to=2027-01-07")
    expect records_in(conflicts) == ["s1,2027-01-07,1,excused,,", "s2,2027-01-07,1,late,08:12,12"]
    expect conflicts.text_at("records.1.arrival") == "08:12"
    expect conflicts.json_at("records.1.class_register") == `{"status":"late","arrival":"08:15"}`
    expect conflicts.json_at("records.1.front_desk") == `{"status":"late","arrival":"08:12"}`
    expect admin.get("/conflicts?from=2027-01-08").int_at("records.size") == 0
    expect admin.get("/conflicts?to=2027-01-06").int_at("records.size") == 0

    next = admin.get("/conflicts?limit=1").text_at("next")
    expect records_in(admin.get("/conflicts?cursor={next}")) == ["s2,2027-01-07,1,late,08:12,12"]

    expect upload(admin, "s1,2027-01-07,1,excused,", "").status() == 200
    expect records_in(admin.get("/conflicts")) == ["s2,2027-01-07,1,late,08:12,12"]
  })
}

test "the few conflicts that need a person are listed apart from the rest, in full pages" {
  set_time_limit(120s)
  var teachers = "", desk = ""
  for number in 1..=3_000 {
    status = if number is 1 | 1_500 | 3_000 { "present" } else { "excused" }
    teachers.add("t{number.zero_pad(4)},2027-01-08,1,absent,\n")
    desk.add("t{number.zero_pad(4)},2027-01-08,1,{status},\n")
  }

  with_server(() => {
    admin = open_school()
    expect upload(admin, "s1,2027-01-07,1,absent,", "s1,2027-01-07,1,present,").status() == 200
    expect upload(admin, teachers, desk).status() == 200
    path = "/unsettled?from=2027-01-08&limit=2"
    first = admin.get(path)
    second = admin.get("{path}&cursor={first.text_at("next")}")
    expect records_in(first) == ["t0001,2027-01-08,1,present,,", "t1500,2027-01-08,1,present,,"]
    expect records_in(second) == ["t3000,2027-01-08,1,present,,"]
      and second.json_at("next") == "null"
    expect records_in(admin.get("{path}&student=t1500")) == ["t1500,2027-01-08,1,present,,"]
    expect records_in(admin.get("{path}&student=t0002")).is_empty()
    expect records_in(admin.get("/unsettled?to=2027-01-07")) == ["s1,2027-01-07,1,present,,"]
  })
}

// One student

test "a list can be narrowed to one student, who is matched as in an upload" {
  with_server(() => {
    admin = open_school()
    expect upload(admin, teachers_rows, desks_rows).status() == 200
    for id in ["s2", "%20s2%C2%A0"] {
      expect records_in(admin.get("/register?student={id}"))
        == ["s2,2027-01-07,1,late,08:12,12", "s2,2027-01-07,2,present,,"]
      expect records_in(admin.get("/conflicts?student={id}")) == ["s2,2027-01-07,1,late,08:12,12"]
    }

    for id in ["S2", "s", "s9", "", "%20", "s".repeat(101)] {
      for path in ["/register", "/conflicts", "/unsettled"] {
        expect admin.get("{path}?student={id}").body == `{"records":[],"next":null}`
      }
    }
  })
}

test "one student's records are read by days and in pages" {
  with_server(() => {
    admin = open_school()
    rows = [4, 5, 6, 7, 8].map(day => {
      "s0,2027-01-0{day},1,absent,\ns1,2027-01-0{day},1,late,08:0{day}\n"
    })

    expect upload(admin, rows.join(""), "").status() == 200
    path = "/register?student=s1&from=2027-01-05&to=2027-01-07&limit=2"
    first = admin.get(path)
    second = admin.get("{path}&cursor={first.text_at("next")}")
    expect records_in(first) == ["s1,2027-01-05,1,late,08:05,5", "s1,2027-01-06,1,late,08:06,6"]
    expect records_in(second) == ["s1,2027-01-07,1,late,08:07,7"]
      and second.json_at("next") == "null"
    expect admin.get("/register?student=s1&from=2027-01-06&to=2027-01-05").status() == 400
  })
}
