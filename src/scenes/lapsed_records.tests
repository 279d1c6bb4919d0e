// Which rulings an upload's reply says that it made lapse.
import tasks
import server/scenarios { Reply, TestClient }
import ./helpers {
  counts_in, first_period, form_of, hire, lapsed_in, log_in, new_script, open_school, rule,
  send_form, set_schedule, upload, usual_periods, with_server,
}
import ./office { Office }

with scenarios

// The day has a period 10, which sorts before 2. Ann has ruled five absences excused.
fn office_with_excuses() -> Office {
  admin = log_in("admin")
  periods = usual_periods.replace("]", `,{"name":"10","start":"14:00"}]`)
  expect set_schedule(admin, "2027-01-04", periods).status() == 200
  ann_id = hire(admin, "ann")
  ann = log_in("ann")
  (script, _) = new_script(admin, "nightly")
  absences = first_period(["s1,absent,", "s2,absent,", "s3,absent,"])
    + "s1,2027-01-07,2,absent,\ns1,2027-01-07,10,absent,"
  none_lapsed = `{"records":5,"conflicts":0,"lapsed":0,"lapsed_records":[]}`
  expect upload(script, absences, "").body == none_lapsed
  for (student, ruled) in [("s1", "1 2 10"), ("s2", "1"), ("s3", "1")] {
    expect rule(ann, student, ruled, "excused").status() == 200
  }

  expect upload(ann, absences, "").body == none_lapsed
  Office { admin, ann, ann_id, script }
}

// The class register catches up with s2's ruling, and the front desk saw s1 in two periods.
fn upload_sightings(client: TestClient) -> Reply {
  desk = "s1,2027-01-07,2,present,\n" + "s1,2027-01-07,10,late,14:05\n".repeat(2)
  upload(client, first_period(["s2,excused,"]), desk)
}

test "an upload lists the records whose rulings it made lapse, once each, and no earlier ones" {
  with_server(() => {
    ann = office_with_excuses().ann
    first = upload_sightings(ann)
    expect counts_in(first) == (3, 2, 2)
    expect lapsed_in(first) == ["s1,2027-01-07,10,late,14:05,5", "s1,2027-01-07,2,present,,"]
    expect first.text_at("lapsed_records.0.arrival") == "14:05"
    expect first.text_at("lapsed_records.0.ruling.status") == "excused"
    expect first.text_at("lapsed_records.0.ruling.by") == "ann"
    expect first.json_at("lapsed_records.0.ruling.lapsed") == "true"
    expect first.json_at("lapsed_records") == ann.get("/unsettled").json_at("records")

    second = upload(ann, "", "s1,2027-01-07,2,late,09:10\ns3,2027-01-07,1,present,07:55")
    expect counts_in(second) == (2, 2, 1)
      and lapsed_in(second) == ["s3,2027-01-07,1,present,07:55,"]
    expect ann.get("/unsettled").int_at("records.size") == 3
  })
}

test "a refused upload lists no records, and makes no ruling lapse" {
  bad_row = each("s2,2027-01-07,1,gone,", "s2,2027-01-07,7,absent,")
  with_server(() => {
    ann = office_with_excuses().ann
    refusal = upload(ann, "", "s1,2027-01-07,1,present,\n{bad_row}")
    expect refusal.status() == 422 and not refusal.contains("lapsed_records")
    expect ann.get("/register?student=s1").json_at("records.0.ruling.lapsed") == "false"
  })
}

test "an upload lists the first 100 lapsed records in the register's order, and counts them all" {
  set_time_limit(120s)
  students = List.filled_by(101, i => "a{(i + 1).zero_pad(3)}")
  with_server(() => {
    ann = office_with_excuses().ann
    expect upload_sightings(ann).status() == 200
    absences = students.map(student => "{student},2027-01-08,1,absent,\n").join("")
    expect upload(ann, absences, "").status() == 200
    for student in students {
      expect rule(ann, student, "1", "excused", day: 8).status() == 200
    }

    sightings = students.reversed().map(student => "{student},2027-01-08,1,present,\n").join("")
    reply = upload(ann, "", sightings + "s1,2027-01-07,1,present,")
    expect counts_in(reply) == (102, 102, 102)
    expect lapsed_in(reply)
      == ["s1,2027-01-07,1,present,,"]
        + students[..99].map(student => "{student},2027-01-08,1,present,,")
  })
}

test "lapsed records are in the register's order, however odd their ids" {
  students = [
    "\u{1f600}",
    "\u{ff5e}",
    "é",
    "s9",
    "s10",
    "s1!",
    "s1 a",
    "s1\u{1}",
    "s1\u{0}",
    "s1",
    "S1",
  ]
  slots = students.flat_map(student => ["2", "1"].map(period => "{student},2027-01-07,{period}"))
  with_server(() => {
    admin = open_school()
    expect upload(admin, slots.map(slot => "{slot},absent,\n").join(""), "").status() == 200
    for student in students {
      expect rule(admin, student, "1 2", "excused").status() == 200
    }

    reply = upload(admin, "", slots.map(slot => "{slot},present,\n").join(""))
    expect reply.int_at("lapsed") == slots.size
    expect reply.json_at("lapsed_records") == admin.get("/register").json_at("records")
  })
}

test "of two uploads that race to make the same rulings lapse, just one lists them" {
  with_server(() => {
    Office { ann, script, .. } = office_with_excuses()
    lists = simulate(only: [], () => tasks.map_index(2, i => {
      lapsed_in(upload_sightings(if i == 0 { ann } else { script }))
    }))

    expect lists[0] + lists[1] == ["s1,2027-01-07,10,late,14:05,5", "s1,2027-01-07,2,present,,"]
    expect lists.any(list => list.is_empty())
  })
}

// A repeat has to be the same byte for byte, and each new form has a boundary of its own.
test "a key can't get a member's reply by repeating their upload and its idempotency key" {
  form = form_of("", first_period(["s1,present,"]))
  with_server(() => {
    Office { ann, script, .. } = office_with_excuses()
    replies = [ann, ann, script].map(client => {
      send_form(client.with_header("idempotency-key", "tonight"), form)
    })

    expect replies[0].contains("A note") and replies[1].text_at("error") == "already_done"
    expect replies[2].body == `{"records":1,"conflicts":1,"lapsed":0,"lapsed_records":[]}`
  })
}

test "a key gets the same lapsed records as staff, but without their reasons" {
  with_server(() => {
    Office { ann, script, .. } = office_with_excuses()
    reply = upload_sightings(script)
    expect counts_in(reply) == (3, 2, 2) and not reply.contains("A note")
    expect reply.json_at("lapsed_records")
      == ann.get("/unsettled").json_at("records").replace(`"reason":"A note"`, `"reason":null`)
  })
}
