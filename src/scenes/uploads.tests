// Uploads: how they merge, which are refused, and how they get through races and faults.
import multipart
import tasks
import server/scenarios { Reply, TestClient, power_loss, start }
import ./helpers {
  counts_in, desks_rows, export_part, first_period, header, merged_rows, open_school, records_in,
  school_with, send_form, teachers_rows, upload, with_server,
}

with scenarios

fn send_parts(client: TestClient, parts: [multipart.Part]) -> Reply {
  send_form(client, multipart.encode(parts))
}

fn send_files(client: TestClient, files: [(Text, Text)]) -> Reply {
  send_parts(client, files.map(((field, content)) => export_part(field, content)))
}

// Merging

test "two exports are merged, whichever is which" {
  (first, second) = each((teachers_rows, desks_rows), (desks_rows, teachers_rows))
  with_server(() => {
    admin = open_school()
    expect upload(admin, first, second).body
      == `{"records":5,"conflicts":2,"lapsed":0,"lapsed_records":[]}`
    expect records_in(admin.get("/register")) == [
      "s1,2027-01-07,1,excused,,",
      "s2,2027-01-07,1,late,08:12,12",
      "s2,2027-01-07,2,present,,",
      "s3,2027-01-07,1,absent,,",
      "s4,2027-01-07,2,late,09:30,30",
    ]
  })
}

test "a no-break space after a student's id doesn't hide their excuse" {
  with_server(() => {
    admin = open_school()
    expect upload(admin, "s1,2027-01-07,1,absent,", "s1\u{a0},2027-01-07,1,excused,").status()
      == 200
    expect records_in(admin.get("/register")) == ["s1,2027-01-07,1,excused,,"]
  })
}

test "an excuse's time before the period's start isn't an arrival, whichever file has it" {
  teachers = first_period(["s1,late,08:20", "s2,absent,", "s3,late,"])
  desk = first_period(["s1,excused,00:00", "s2,excused,00:00", "s3,excused,07:59"])
  (first, second) = each((teachers, desk), (desk, teachers))
  with_server(() => {
    admin = open_school()
    expect upload(admin, first, second).body
      == `{"records":3,"conflicts":3,"lapsed":0,"lapsed_records":[]}`
    expect merged_rows(admin) == first_period(["s1,late,08:20,20", "s2,excused,,", "s3,late,,"])
  })
}

test "an excuse's time from the period's start on is an arrival, and so is any present row's" {
  with_server(() => {
    admin = open_school()
    teachers = first_period(["s4,late,08:20", "s5,late,08:20", "s6,late,08:20"])
    desk = first_period(["s4,excused,08:12", "s5,excused,08:00", "s6,present,07:55"])
    expect upload(admin, teachers, desk).status() == 200
    expect merged_rows(admin)
      == first_period(["s4,late,08:12,12", "s5,late,08:00,0", "s6,present,07:55,"])
  })
}

test "an excuse's early time is dropped where one file has the student-period twice" {
  with_server(() => {
    admin = open_school()
    expect upload(admin, first_period(["s7,excused,00:00", "s7,late,08:20"]), "").status() == 200
    expect merged_rows(admin) == first_period(["s7,late,08:20,20"])
  })
}

test "two ids that differ after two spaces in a row are two students" {
  with_server(() => {
    admin = open_school()
    reply = upload(admin, first_period(["Ann  Lee,absent,"]), first_period(["Ann  Ray,excused,"]))
    expect reply.body == `{"records":2,"conflicts":0,"lapsed":0,"lapsed_records":[]}`
    expect merged_rows(admin) == first_period(["Ann  Lee,absent,,", "Ann  Ray,excused,,"])
  })
}

test "a direction mark beside an id makes a second student" {
  with_server(() => {
    admin = open_school("2027-01-04")
    reply = upload(admin, first_period(["s1\u{200e},absent,"]), first_period(["s1,excused,"]))
    expect counts_in(reply) == (2, 0, 0)
    expect merged_rows(admin) == first_period(["s1,excused,,", "s1\u{200e},absent,,"])
    expect records_in(admin.get("/unsettled")).is_empty()
  })
}

test "the same file is accepted as both exports" {
  with_server(() => {
    admin = school_with(["s1,absent,"], ["s1,excused,"])
    reply = upload(admin, first_period(["s1,absent,"]), first_period(["s1,absent,"]))
    expect reply.status() == 200 and counts_in(reply) == (1, 0, 0)
    expect merged_rows(admin) == first_period(["s1,absent,,"])
  })
}

test "the merged file is accepted as an export" {
  with_server(() => {
    admin = school_with(["s1,late,08:12"])
    reply = send_parts(admin, [
      export_part("class_register", header),
      export_part("front_desk", admin.get("/register.csv").bytes()),
    ])
    expect reply.status() == 200 and counts_in(reply) == (1, 0, 0)
    expect merged_rows(admin) == first_period(["s1,late,08:12,12"])
  })
}

// Refusals

test "one bad line refuses the whole upload, and is named" {
  bad_row = each("s9,2027-01-07,1,sick,", "s9,2027-01-07,7,absent,", "s9,2027-01-07,2,late,1:05")
  with_server(() => {
    admin = open_school()
    refusal = upload(admin, teachers_rows, "{desks_rows}\n{bad_row}")
    expect refusal.status() == 422 and refusal.int_at("problems.size") == 1
    expect refusal.text_at("problems.0.file") == "front_desk"
    expect refusal.int_at("problems.0.line") == 6
    expect admin.get("/register").int_at("records.size") == 0
  })
}

test "a file that isn't UTF-8 is refused, and the line with the bad byte is named" {
  line_end = each("\n", "\r\n")
  lines = ["{header.trim()},name", "s1,2027-01-07,1,absent,,Ann", "s2,2027-01-07,1,absent,,Jos"]
  with_server(() => {
    admin = open_school()
    refusal = send_parts(admin, [
      export_part("class_register", concat([lines.join(line_end), [0xe9], line_end])),
      export_part("front_desk", header + desks_rows),
    ])
    expect refusal.status() == 422 and refusal.int_at("problems.size") == 1
    expect refusal.text_at("problems.0.file") == "class_register"
    expect refusal.int_at("problems.0.line") == 3
    expect admin.get("/register").int_at("records.size") == 0
  })
}

test "two ditto marks refuse the upload, and don't lose the row between them" {
  is_note_first = each(false, true)
  lines = [
    ("student,date,period,status,arrival", "note"),
    ("s1,2027-01-07,1,excused,", "dentist"),
    ("s2,2027-01-07,1,excused,", `"`),
    ("s3,2027-01-07,1,excused,", `"`),
    ("s4,2027-01-07,1,excused,", "ill"),
  ].map(((cells, note)) => if is_note_first { "{note},{cells}\n" } else { "{cells},{note}\n" })
  teachers = header + first_period(["s1,absent,", "s2,absent,", "s3,absent,", "s4,absent,"])
  with_server(() => {
    admin = open_school()
    refusal = send_files(admin, [("class_register", teachers), ("front_desk", lines.join(""))])
    expect refusal.status() == 422 and refusal.int_at("problems.size") == 1
    expect refusal.text_at("problems.0.file") == "front_desk"
    expect refusal.int_at("problems.0.line") == 3
    expect refusal.text_at("problems.0.message").contains("stray quote")
    expect merged_rows(admin) == ""
  })
}

test "a real note can have several lines, or a date and a status" {
  desk = """
    student,date,period,status,arrival,note
    s1,2027-01-07,1,excused,,"Rang at 8, unwell,
    back on 2027-01-11, excused"
    s2,2027-01-07,1,excused,,"2027-01-07,excused"
    """
  with_server(() => {
    admin = open_school()
    expect send_files(admin, [("class_register", header), ("front_desk", desk)]).int_at("records")
      == 2
    expect merged_rows(admin) == first_period(["s1,excused,,", "s2,excused,,"])
  })
}

test "an upload needs exactly the two files" {
  with_server(() => {
    admin = open_school()
    for fields in ["class_register", "front_desk front_desk", "class_register front_desk other"] {
      expect send_files(admin, fields.words().map(field => ("{field}", "{header}"))).status() == 400
    }
  })
}

// curl's `-F front_desk=<file` sends one, where `=@file` was meant.
test "a third export that's sent as a text field is refused, and not left out" {
  with_server(() => {
    admin = open_school()
    for (field, status) in [("front_desk", 400), ("class_register", 400), ("submit", 200)] {
      parts: List<multipart.Part> = [
        export_part("class_register", header),
        export_part("front_desk", header),
        :field(field, header + desks_rows),
      ]
      expect send_parts(admin, parts).status() == status
    }
  })
}

test "a different upload under a used idempotency key isn't saved" {
  with_server(() => {
    admin = open_school("2027-01-04")
    tonight = admin.with_header("idempotency-key", "tonight")
    expect upload(tonight, first_period(["s1,absent,"]), "").status() == 200
    refusal = upload(tonight, first_period(["s1,excused,"]), "")
    expect refusal.status() == 409 and refusal.text_at("error") == "already_done"
    expect merged_rows(admin) == first_period(["s1,absent,,"])
  })
}

// Races and faults

test "uploads at the same time don't lose each other's records" {
  with_server(() => {
    admin = open_school()
    statuses = simulate(only: [], () => tasks.map_index(2, i => {
      reply = if i == 0 { upload(admin, teachers_rows, "") } else { upload(admin, "", desks_rows) }
      reply.status()
    }))

    expect statuses == [200, 200]
    records = records_in(admin.get("/register"))
    expect records.size == 5
      and records[..2] == ["s1,2027-01-07,1,excused,,", "s2,2027-01-07,1,late,08:12,12"]
  })
}

// This runs many times, each with a different crash, power loss or disk fault inside `simulate`.
test "whatever fails, an upload is saved whole or not at all, and can be sent again" {
  with_server(() => {
    admin = open_school()
    reply = simulate(() => upload(admin, teachers_rows, desks_rows))
    saved = admin.get("/register").int_at("records.size")
    expect saved == 5 or (saved == 0 and reply.end is not :status(200))

    expect upload(admin, teachers_rows, desks_rows).status() == 200
    expect admin.get("/register").int_at("records.size") == 5
  })
}

// The test above only adds records. Here a part of an upload would leave their number as it was.
test "whatever fails, a correction is saved whole or not at all, and outlasts a power cut" {
  with_server(() => {
    admin = open_school()
    expect upload(admin, teachers_rows, desks_rows).status() == 200
    before = (records_in(admin.get("/register")), records_in(admin.get("/conflicts")))
    reply = simulate(() => {
      upload(admin, "s1,2027-01-07,1,excused,", "s3,2027-01-07,1,late,08:03")
    })

    power_loss()
    start([])
    saved = (records_in(admin.get("/register")), records_in(admin.get("/conflicts")))
    var corrected = copy before.0
    corrected[3] = "s3,2027-01-07,1,late,08:03,3"
    is_whole = saved.0 == corrected
      and saved.1 == ["s2,2027-01-07,1,late,08:12,12", "s3,2027-01-07,1,late,08:03,3"]
    expect is_whole or (saved == before and reply.end is not :status(200))
  })
}
