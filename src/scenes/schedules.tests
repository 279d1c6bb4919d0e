// Bell schedules, and what becomes of a day that has records under one.
import tasks
import server/scenarios { anonymous, kill, start }
import ./helpers {
  delayed_periods, desks_rows, is_409_saying, log_in, longer_day, merged_rows, open_school,
  records_in, school_with, set_schedule, teachers_rows, upload, usual_periods, with_server,
}

with scenarios

test "a schedule survives a crash" {
  with_server(() => {
    admin = log_in("admin")
    expect set_schedule(admin, "2027-01-01", usual_periods).status() == 200
    kill()
    start([])
    listed = admin.get("/schedules")
    expect listed.text_at("schedules.0.from") == "2027-01-01"
    expect listed.json_at("schedules.0.periods") == usual_periods
    expect anonymous().get("/schedules").status() == 401
  })
}

test "a schedule that makes no sense is refused" {
  with_server(() => {
    admin = log_in("admin")
    for periods in [
      `[]`,
      `[{"name":"","start":"08:00"}]`,
      `[{"name":"1 ","start":"08:00"}]`,
      `[{"name":"1\u00a0","start":"08:00"}]`,
      `[{"name":"\u200b1","start":"08:00"}]`,
      `[{"name":"1","start":"25:00"}]`,
      `[{"name":"1","start":"08:00"},{"name":"1","start":"09:00"}]`,
    ] {
      expect set_schedule(admin, "2027-01-01", periods).status() == 400
    }

    expect admin.get("/schedules").int_at("schedules.size") == 0
  })
}

// Changing a schedule

test "each day's late minutes come from the schedule in force on that day" {
  with_server(() => {
    admin = open_school()
    expect set_schedule(admin, "2027-01-06", delayed_periods).status() == 200
    expect set_schedule(admin, "2027-01-07", usual_periods).status() == 200
    rows = [5, 6, 7].map(day => "s{day},2027-01-0{day},1,late,08:15\n").join("")
    expect upload(admin, rows, "").status() == 200
    expect records_in(admin.get("/register")) == [
      "s5,2027-01-05,1,late,08:15,15", "s6,2027-01-06,1,late,08:15,5",
      "s7,2027-01-07,1,late,08:15,15",
    ]
  })
}

test "a period can't be moved or dropped on a day that has records" {
  with_server(() => {
    admin = open_school()
    expect upload(admin, teachers_rows, desks_rows).status() == 200
    for from in ["2027-01-01", "2027-01-06", "2027-01-07"] {
      expect set_schedule(admin, from, delayed_periods).status() == 409
      expect set_schedule(admin, from, `[{"name":"1","start":"08:00"}]`).status() == 409
    }

    expect admin.delete("/schedules/2027-01-01").status() == 409

    // A period can be added, and the days before and after can change.
    expect set_schedule(admin, "2027-01-07", longer_day).status() == 200
    expect set_schedule(admin, "2027-01-06", delayed_periods).status() == 200
    expect set_schedule(admin, "2027-01-08", delayed_periods).status() == 200
    expect admin.delete("/schedules/2027-01-07").status() == 409
    expect admin.delete("/schedules/2027-01-08").status() == 204
    expect admin.delete("/schedules/2027-01-08").status() == 404
  })
}

test "a period with no records can't be moved on a day that has others, but one can be added" {
  with_server(() => {
    admin = school_with(["s1,absent,"])
    refusal = set_schedule(admin, "2027-01-07", usual_periods.replace("09:00", "09:05"))
    expect is_409_saying(refusal, "2027-01-07") and not refusal.body.contains("spare")
    expect set_schedule(admin, "2027-01-07", longer_day).status() == 200
  })
}

test "a refused change of schedule names the earliest day that's in the way" {
  with_server(() => {
    admin = open_school()
    rows = "s1,2072-03-01,1,present,\ns1,2072-01-07,1,present,\ns1,2027-01-07,1,present,"
    expect upload(admin, rows, "").status() == 200
    moved = `[{"name":"1","start":"08:30"}]`
    for date in ["2072-01-07", "2072-03-01"] {
      expect is_409_saying(set_schedule(admin, "2027-02-01", moved), date)
      expect admin.delete("/register/{date}").status() == 204
    }

    expect set_schedule(admin, "2027-02-01", moved).status() == 200
    expect is_409_saying(admin.delete("/schedules/2027-01-01"), "2027-01-07")
  })
}

test "a refused late start names all the days in the way, and says how to spare the later ones" {
  late_start = `[{"name":"1","start":"10:00"},{"name":"2","start":"11:00"}]`
  with_server(() => {
    admin = open_school()
    rows = [5, 6, 7].map(day => "s1,2027-01-0{day},1,absent,\n")
    expect upload(admin, rows.join(""), "").status() == 200
    first = set_schedule(admin, "2027-01-05", late_start)
    for words in ["2027-01-05", "2027-01-07", "loses its rulings", "can be spared"] {
      expect is_409_saying(first, words)
    }

    expect set_schedule(admin, "2027-01-06", usual_periods).status() == 200
    second = set_schedule(admin, "2027-01-05", late_start)
    expect is_409_saying(second, "2027-01-05") and is_409_saying(second, "loses its rulings")
    expect second.body.count("2027-") == 1 and not second.body.contains("spare")

    expect admin.delete("/register/2027-01-05").status() == 204
    expect set_schedule(admin, "2027-01-05", late_start).status() == 200
    expect merged_rows(admin) == "s1,2027-01-06,1,absent,,\ns1,2027-01-07,1,absent,,\n"
  })
}

test "an upload that races with deleting its day and moving its period stays whole" {
  with_server(() => {
    admin = open_school()
    expect upload(admin, "s1,2027-01-07,1,absent,", "").status() == 200
    statuses = simulate(only: [], () => tasks.map_index(3, i => match i {
      0 => upload(admin, "s1,2027-01-07,1,late,08:15", "s2,2027-01-07,1,late,08:20").status()
      1 => admin.delete("/register/2027-01-07").status()
      else => set_schedule(admin, "2027-01-07", delayed_periods).status()
    }))

    expect (statuses[0], statuses[1], statuses[2]) is (200, 204, 200 | 409)
    records = records_in(admin.get("/register"))
    kept: List<Text> = if statuses[2] == 200 {
      ["s1,2027-01-07,1,late,08:15,5", "s2,2027-01-07,1,late,08:20,10"]
    } else {
      ["s1,2027-01-07,1,late,08:15,15", "s2,2027-01-07,1,late,08:20,20"]
    }

    expect records == kept or records.is_empty()  // It's empty if the delete came after the upload.
  })
}

test "an upload that races with a new schedule agrees with the schedule that stays" {
  with_server(() => {
    admin = open_school()
    replies = simulate(only: [], () => tasks.map_index(2, i => {
      if i == 0 { return set_schedule(admin, "2027-01-07", delayed_periods) }
      upload(admin, "s1,2027-01-07,1,late,08:15", "")
    }))

    late_minutes = admin.get("/register").int_at("records.0.late_minutes")
    expect (replies[0].status(), late_minutes) is (200, 5) | (409, 15)
  })
}

// Undoing a day

test "a day that was merged under the wrong schedule can be deleted and done again" {
  with_server(() => {
    admin = open_school()
    expect upload(admin, "s9,2027-01-06,1,absent,\n{teachers_rows}", desks_rows).status() == 200
    expect admin.delete("/register/2027-01-07").status() == 204
    expect admin.delete("/register/2027-01-07").status() == 404
    expect records_in(admin.get("/register")) == ["s9,2027-01-06,1,absent,,"]
    expect admin.get("/conflicts").int_at("records.size") == 0

    expect set_schedule(admin, "2027-01-07", delayed_periods).status() == 200
    expect upload(admin, teachers_rows, desks_rows).status() == 200
    expect records_in(admin.get("/conflicts"))
      == ["s1,2027-01-07,1,excused,,", "s2,2027-01-07,1,late,08:12,2"]
  })
}
