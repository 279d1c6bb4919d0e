// Making and withdrawing rulings, and when they lapse.
import tasks
import time
import server/scenarios { checkpoint, power_loss, set_disk_fault, start, wait }
import ./helpers {
  counts_in, first_period, is_409_saying, lapsed_in, merged_rows, open_school, records_in, rule,
  school_with, upload, with_server, withdraw,
}
import ./office { Office, office_with_disputes, skipped, upload_disputes, upload_news }

with scenarios

fn settled_office() -> Office {
  office = office_with_disputes()
  expect rule(office.ann, "s1", "1", "absent", skipped).status() == 200
  expect rule(office.ann, "s4", "2 1 2", "excused", "At the dentist").status() == 200
  expect rule(office.ann, "s5", "1", "late 08:10", "The bus broke down").status() == 200
  office
}

const settled_rows = """
  s1,2027-01-07,1,absent,,
  s2,2027-01-07,1,excused,,
  s3,2027-01-07,1,late,08:12,12
  s4,2027-01-07,1,excused,,
  s4,2027-01-07,2,excused,,
  s5,2027-01-07,1,late,08:10,10

  """

test "before any ruling, the conflicts that need a person are unsettled" {
  with_server(() => {
    ann = office_with_disputes().ann
    expect records_in(ann.get("/unsettled"))
      == ["s1,2027-01-07,1,present,07:55,", "s5,2027-01-07,1,late,08:30,30"]
    listed = ann.get("/register?student=s4")
    expect records_in(listed) == ["s4,2027-01-07,1,absent,,", "s4,2027-01-07,2,absent,,"]
    expect listed.json_at("records.0.ruling") == "null"
      and listed.json_at("records.1.ruling") == "null"
    expect records_in(ann.get("/register?student=S4")).is_empty()
    expect records_in(ann.get("/conflicts?student=s2")) == ["s2,2027-01-07,1,excused,,"]
  })
}

test "a ruling's reply has its records, with who ruled, when and why" {
  with_server(() => {
    ann = office_with_disputes().ann
    wait(1h + 250ms)
    now = time.format_ms(Moment.from_ms(checkpoint().at))[..19]
    reply = rule(ann, "s1", "1", "absent", skipped)
    expect reply.json_at("records") == ann.get("/register?student=s1").json_at("records")
    expect records_in(reply) == ["s1,2027-01-07,1,absent,,"]
    expect reply.json_at("records.0.conflict") == "true"
    expect reply.json_at("records.0.front_desk") == `{"status":"present","arrival":"07:55"}`
    expect reply.json_at("records.0.ruling")
      == `{"status":"absent","arrival":null,"reason":"Signed in, then skipped class","by":"ann",`
        + `"at":"`
        + now
        + `Z","lapsed":false}`

    expect records_in(rule(ann, " s4\u{a0}", "2 1 2\u{200b}", "excused"))
      == ["s4,2027-01-07,1,excused,,", "s4,2027-01-07,2,excused,,"]
  })
}

test "the district gets a ruling until another replaces it" {
  with_server(() => {
    Office { admin, ann, script, .. } = settled_office()
    expect merged_rows(script) == settled_rows
    expect records_in(ann.get("/unsettled")).is_empty()
    expect records_in(ann.get("/conflicts")) == [
      "s1,2027-01-07,1,absent,,", "s2,2027-01-07,1,excused,,", "s3,2027-01-07,1,late,08:12,12",
      "s5,2027-01-07,1,late,08:10,10",
    ]

    expect rule(admin, "s5", "1", "late").text_at("records.0.ruling.by") == "admin"
    expect merged_rows(script) == settled_rows.replace("late,08:10,10", "late,,")
  })
}

test "a ruling is accepted even if its record has changed since the member looked" {
  with_server(() => {
    admin = school_with(["s1,absent,"], ["s1,present,"])
    expect upload(admin, first_period(["s1,present,"]), "").status() == 200
    expect rule(admin, "s1", "1", "absent").status() == 200
    expect merged_rows(admin) == first_period(["s1,absent,,"])
    for path in ["/unsettled", "/conflicts"] { expect records_in(admin.get(path)).is_empty() }
  })
}

test "a ruling's arrival may be short or have seconds, and neither it nor the reason is trimmed" {
  with_server(() => {
    admin = school_with(["s1,absent,"])
    for said in ["late 8:10", "late 08:10:30"] {
      reply = rule(admin, "s1", "1", said)
      expect reply.status() == 200 and records_in(reply) == ["s1,2027-01-07,1,late,08:10,10"]
    }

    // The first has an empty arrival, and the second has a space before it.
    for said in ["late ", "late  08:10", "Excused"] {
      expect rule(admin, "s1", "1", said).status() == 400
    }

    excused = rule(admin, "s1", "1", "excused", "  ill ")
    expect excused.status() == 200 and excused.text_at("records.0.ruling.reason") == "  ill "
  })
}

test "a refused ruling changes nothing" {
  with_server(() => {
    Office { ann, script, .. } = settled_office()
    expect upload(ann, "s6,2027-01-07,1,absent,\ns6,2027-01-07,2,excused,", "").status() == 200
    before = (merged_rows(script), ann.get("/register").body)
    for (student, periods, said, why) in [
      ("s2", "1", "absent", "period 1, a system excuses"),
      ("s3", "1", "excused", "period 1, both systems say late"),
      ("s5", "1", "late 07:59", "period 1, the arrival is before"),
      ("s4", "1 2", "late 08:30", "period 2, the arrival is before"),
      ("s6", "1 2", "absent", "period 2, a system excuses"),
    ] {
      expect is_409_saying(rule(ann, student, periods, said), why)
    }

    // A missing record comes before an objection, and a bad field before both.
    for student in ["s1", "s3", "S4"] {
      expect rule(ann, student, "1 2", "present").status() == 404
    }

    for reason in ["", "   ", "x".repeat(201)] {
      expect rule(ann, "s3", "1 2", "present", reason).status() == 400
    }

    for said in ["present 08:10", "absent 08:10", "excused 08:10", "late 24:00", "late ", "sick"] {
      expect rule(ann, "s3", "1 2", said).status() == 400
    }

    for periods in ["", "1 \u{a0}", "1 {"p".repeat(33)}", "1 ".repeat(101)] {
      expect rule(ann, "s3", periods, "present").status() == 400
    }

    for student in [" ", "s".repeat(101)] {
      expect rule(ann, student, "1", "present").status() == 400
    }

    expect rule(script, "s1", "1", "present").status() == 401
    expect withdraw(script, "s1", "1").status() == 401
    expect script.get("/unsettled").status() == 401
    expect (merged_rows(script), ann.get("/register").body) == before
  })
}

test "rulings stand through uploads that repeat or leave out their rows, and a power cut" {
  with_server(() => {
    Office { ann, script, .. } = settled_office()
    before = ann.get("/register").body
    expect upload_disputes(script).int_at("lapsed") == 0
    expect upload(script, first_period(["s1,absent,"]), "").int_at("lapsed") == 0
    power_loss()
    start([])
    expect merged_rows(script) == settled_rows and ann.get("/register").body == before
  })
}

test "a ruling lapses when a system has news, and is unsettled until it's made again" {
  with_server(() => {
    Office { ann, script, .. } = settled_office()
    reply = upload_news(script)
    expect counts_in(reply) == (3, 1, 2)
    expect lapsed_in(reply) == ["s1,2027-01-07,1,excused,,", "s4,2027-01-07,2,absent,,"]
    lapsed_rows =
      settled_rows.replace("1,absent,,", "1,excused,,").replace("2,excused,,", "2,absent,,")
    expect merged_rows(script) == lapsed_rows
    expect ann.get("/register?student=s4").json_at("records.0.ruling.lapsed") == "false"
    unsettled = ann.get("/unsettled")
    expect records_in(unsettled) == ["s1,2027-01-07,1,excused,,", "s4,2027-01-07,2,absent,,"]
    for at, reason in [skipped, "At the dentist"] {
      expect unsettled.text_at("records.{at}.ruling.reason") == reason
      expect unsettled.json_at("records.{at}.ruling.lapsed") == "true"
    }

    expect upload(script, "", "s1,2027-01-07,1,present,07:55").int_at("lapsed") == 0
    expect ann.get("/register?student=s1").json_at("records.0.ruling.lapsed") == "true"
    expect merged_rows(script).starts_with("s1,2027-01-07,1,present,07:55,\n")
    expect rule(ann, "s4", "2", "excused").status() == 200
    expect records_in(ann.get("/unsettled")) == ["s1,2027-01-07,1,present,07:55,"]
  })
}

test "rulings are withdrawn all or none, whether they stand or have lapsed" {
  with_server(() => {
    Office { ann, script, .. } = settled_office()
    expect upload_news(script).status() == 200
    expect upload(script, "", "s1,2027-01-07,1,present,07:55").status() == 200
    expect rule(ann, "s4", "2", "excused").status() == 200
    expect withdraw(ann, "s5", "1 2").status() == 404
    expect withdraw(ann, "s5", "").status() == 400
    expect merged_rows(script).ends_with("s5,2027-01-07,1,late,08:10,10\n")
    expect withdraw(ann, " s5", "1 1").status() == 204
    expect merged_rows(script).ends_with("s5,2027-01-07,1,late,08:30,30\n")
    for status in [204, 404] { expect withdraw(ann, "s1", "1").status() == status }
    unsettled = ann.get("/unsettled")
    expect records_in(unsettled)
      == ["s1,2027-01-07,1,present,07:55,", "s5,2027-01-07,1,late,08:30,30"]
    expect unsettled.body.count(`"ruling":null`) == 2

    // Both of s4's periods have a record, but only the first still has a ruling.
    expect withdraw(ann, "s4", "2").status() == 204
    expect withdraw(ann, "s4", "1 2").status() == 404
    expect ann.get("/register?student=s4").text_at("records.0.ruling.status") == "excused"
  })
}

test "whatever fails, a ruling or a withdrawal is saved whole or not at all, and is never lost" {
  is_withdrawal = each(false, true)
  with_server(() => {
    admin = open_school()
    expect upload_disputes(admin).status() == 200
    expect rule(admin, "s4", "1 2", "excused").status() == 200
    reply = simulate(() => {
      if is_withdrawal { withdraw(admin, "s4", "1 2") } else { rule(admin, "s4", "1 2", "present") }
    })

    power_loss()
    start([])
    saved = records_in(admin.get("/register?student=s4"))
    status = if is_withdrawal { "absent" } else { "present" }
    is_whole = saved == ["s4,2027-01-07,1,{status},,", "s4,2027-01-07,2,{status},,"]
    is_untouched = saved == ["s4,2027-01-07,1,excused,,", "s4,2027-01-07,2,excused,,"]
    expect is_whole or (is_untouched and reply.end is not :status(200 | 204))
  })
}

test "a ruling that races with an excuse is refused or lapses, and the student is excused" {
  with_server(() => {
    Office { ann, script, .. } = office_with_disputes()
    replies = simulate(only: [], () => tasks.map_index(2, i => {
      if i == 0 { rule(ann, "s1", "1", "absent") } else { upload_news(script) }
    }))

    unsettled = ann.get("/unsettled?student=s1").int_at("records.size")
    expect (replies[0].status(), replies[1].int_at("lapsed"), unsettled) is (200, 1, 1)
      | (409, 0, 0)
    expect merged_rows(script).starts_with("s1,2027-01-07,1,excused,,\n")
  })
}

test "an excuse beside another row of its file stops a ruling of absent, until it's corrected" {
  teachers = first_period(["s1,absent,", "s2,absent,"])
  desk = first_period(["s1,excused,", "s1,present,", "s2,late,08:20", "s2,excused,"])
  with_server(() => {
    admin = open_school()
    expect upload(admin, teachers, desk).status() == 200
    for round in 0..3 {
      if round == 1 { start([]) }
      if round == 2 { expect upload(admin, teachers, "").status() == 200 }
      expect merged_rows(admin) == first_period(["s1,present,,", "s2,late,08:20,20"])
      for student in ["s1", "s2"] {
        expect is_409_saying(rule(admin, student, "1", "absent"), "a system excuses")
      }
    }

    expect rule(admin, "s1", "1", "excused").status() == 200
    expect upload(admin, "", first_period(["s2,late,08:20"])).status() == 200
    expect rule(admin, "s2", "1", "absent").status() == 200
  })
}

test "an excuse beside another row of its file makes a ruling of absent lapse, and no other" {
  with_server(() => {
    admin = open_school()
    teachers = first_period(["s1,absent,", "s2,absent,"])
    expect upload(admin, teachers, first_period(["s1,present,", "s2,present,"])).status() == 200
    expect rule(admin, "s1", "1", "absent").status() == 200
    expect rule(admin, "s2", "1", "excused").status() == 200
    reply =
      upload(admin, "", first_period(["s1,present,", "s1,excused,", "s2,present,", "s2,excused,"]))
    expect reply.int_at("lapsed") == 1 and lapsed_in(reply) == ["s1,2027-01-07,1,present,,"]
    expect records_in(admin.get("/unsettled")) == ["s1,2027-01-07,1,present,,"]
    expect merged_rows(admin) == first_period(["s1,present,,", "s2,excused,,"])
  })
}

test "a reason is never logged, whatever becomes of its ruling" {
  with_server(() => {
    Office { admin, ann, script, .. } = office_with_disputes()
    since = checkpoint()
    expect rule(ann, "s1", "1", "absent", skipped).status() == 200
    expect rule(ann, "s1", "1", "absent", skipped.repeat(7)).status() == 400
    expect rule(ann, "s1", "1", "sick", skipped).status() == 400
    expect rule(script, "s1", "1", "absent", skipped).status() == 401
    expect rule(ann, "s9", "1", "absent", skipped).status() == 404
    expect rule(ann, "s2", "1", "absent", skipped).status() == 409
    set_disk_fault(:full)
    expect rule(ann, "s4", "1", "excused", skipped).status() == 507
    set_disk_fault(:ok)
    start([])
    expect upload_news(script).int_at("lapsed") == 1
    expect admin.delete("/register/2027-01-07").status() == 204
    expect since.was_logged("/rulings") and since.places_reached(skipped).is_empty()
  })
}

test "a member who races with their removal rules under their name, or not at all" {
  with_server(() => {
    Office { admin, ann, ann_id, .. } = office_with_disputes()
    replies = simulate(only: [], () => tasks.map_index(2, i => {
      if i == 0 { admin.delete("/staff/{ann_id}") } else { rule(ann, "s1", "1", "absent") }
    }))

    by_ann = admin.get("/register").body.count(`"by":"ann"`)
    expect (replies[0].status(), replies[1].status(), by_ann) is (204, 200, 1) | (204, 401, 0)
  })
}

test "a ruling outlasts the member who made it, but not its day" {
  with_server(() => {
    Office { admin, ann_id, .. } = settled_office()
    before = admin.get("/register")
    expect admin.delete("/staff/{ann_id}").status() == 204
    expect admin.get("/register").body == before.body
    expect before.text_at("records.3.ruling.by") == "ann"

    expect admin.delete("/register/2027-01-07").status() == 204
    expect upload_disputes(admin).status() == 200
    expect admin.get("/register").body.count(`"ruling":null`) == 6
    expect merged_rows(admin).contains("s4,2027-01-07,1,absent,,\ns4,2027-01-07,2,absent,,\n")
  })
}
