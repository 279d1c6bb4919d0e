// The merged file that the district downloads.
import server/scenarios
import ./helpers { desks_rows, open_school, teachers_rows, upload, with_server }

with scenarios

const file_header = "student,date,period,status,arrival,late_minutes"

test "the merged file has each student-period once, however often it's uploaded" {
  with_server(() => {
    admin = open_school()
    for _ in 0..2 {
      expect upload(admin, teachers_rows, desks_rows).status() == 200
    }

    file = admin.get("/register.csv?from=2027-01-07&to=2027-01-07")
    expect file.header("content-type") == "text/csv; charset=utf-8"
    expect file.header("content-disposition").contains("attendance.csv")
    expect file.body.starts_with("\u{feff}")
    expect file.body.lines() == [
      file_header,
      "s1,2027-01-07,1,excused,,",
      "s2,2027-01-07,1,late,08:12,12",
      "s2,2027-01-07,2,present,,",
      "s3,2027-01-07,1,absent,,",
      "s4,2027-01-07,2,late,09:30,30",
    ]
    expect admin.get("/register.csv?from=2027-01-08").body.lines() == [file_header]
    expect admin.get("/register.csv?to=2027-01-06").body.lines() == [file_header]
    expect admin.get("/register.csv?from=2027-01-08&to=2027-01-07").status() == 400
  })
}

test "the merged file quotes commas, keeps leading zeros and defuses formulas" {
  with_server(() => {
    admin = open_school()
    rows = ["007", "=1+1", `"Lee, Jo"`].map(student => "{student},2027-01-07,1,late,\n").join("")
    expect upload(admin, rows, "").status() == 200
    expect admin.get("/register.csv").body.lines()[1..] == [
      "007,2027-01-07,1,late,,",
      `"'=1+1","2027-01-07","1","late","",""`,
      `"Lee, Jo",2027-01-07,1,late,,`,
    ]
  })
}
