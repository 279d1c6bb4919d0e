# Attendance Export Merger

An HTTP service for one school. It takes the CSV exports of the teachers' class registers and of the
front desk's sign-in log, merges them for each student and period, and stores the result. It lists
the records where the two systems conflict, and serves the merged file for the district's report.

Statuses win in the order late, present, excused, absent, and the earliest recorded arrival is kept.
NOTES.md has the details, and the questions that the spec leaves open.

## Running it

    stet build
    ADMIN_NAME=admin ADMIN_PASSWORD='a long password' tmp/main

The admin is added on the first start. `HOST` and `PORT` default to 127.0.0.1:8080, and `DATA`, the
folder for its data, to `data`. In another terminal:

    URL=http://127.0.0.1:8080
    TOKEN=$(curl -s $URL/login --json '{"name": "admin", "password": "a long password"}' |
      sed 's/.*"token":"\([^"]*\)".*/\1/')
    AUTH="Authorization: Bearer $TOKEN"

    curl -X PUT $URL/schedules/2027-01-04 -H "$AUTH" \
      --json '{"periods": [{"name": "1", "start": "08:00"}, {"name": "2", "start": "09:00"}]}'

    HEADER=student,date,period,status,arrival
    printf '%s\n' $HEADER s1,2027-01-07,1,absent, s2,2027-01-07,1,late,08:15 > classes.csv
    printf '%s\n' $HEADER s1,2027-01-07,1,excused, s2,2027-01-07,1,late,08:12 > desk.csv
    curl $URL/uploads -H "$AUTH" -F class_register=@classes.csv -F front_desk=@desk.csv

    curl $URL/conflicts -H "$AUTH"
    curl "$URL/register.csv?from=2027-01-01&to=2027-01-31" -H "$AUTH"

The last of those prints:

    student,date,period,status,arrival,late_minutes
    s1,2027-01-07,1,excused,,
    s2,2027-01-07,1,late,08:12,12

A district script needs a key, which it sends in place of the token. The key is shown only once.

    curl $URL/keys -H "$AUTH" --json '{"label": "nightly", "password": "a long password"}'

## Routes

| Route | Who | What it does |
|-|-|-|
| `POST /uploads` | staff, script | Merges the form's files `class_register` and `front_desk`. If any line is bad, it saves nothing, and answers 422 with up to 100 `problems`, each with its file and line |
| `GET /register.csv` | staff, script | The merged file |
| `GET /register`, `GET /conflicts` | staff | Merged records, beside what each system said. For another page, pass the reply's `next` as `cursor`. `limit` is 200, and at most 1,000 |
| `DELETE /register/:date` | admin | Deletes a day's records |
| `GET /schedules`, `PUT` and `DELETE /schedules/:from` | staff | Bell schedules. Each is in force from its date until the next one |
| `GET` and `POST /staff`, `DELETE /staff/:id` | admin | Staff accounts. A new one has a `name` and a `password` |
| `GET` and `POST /keys`, `DELETE /keys/:id` | admin | Keys for district scripts |
| `POST /password`, `POST /logout` | staff | The first takes `old_password` and `new_password` |
| `POST /login`, `GET /healthz` | anyone | |

The merged file and the two lists take `from` and `to` dates, which are optional and inclusive.

An export is UTF-8 CSV with the columns `student`, `date`, `period`, `status` and `arrival` (or
`arrival time`), in any order. Dates look like 2027-01-07, and times are on the 24-hour clock. A file
can have 50,000 rows, and an upload 20 MiB. One download can be 128 MiB, which is over a year for
2,000 students. Past that it gets 422, so ask for fewer days.

## What's proved, and what's tested

Proved, for all inputs:

- The merged record, and whether it's a conflict, are the same whichever file each record came from.
- Excused and absent merge to excused. A student is reported absent only if every record that's
  merged says so, and late or excused only if one does.
- When both records are late and have times, the merged arrival is the earlier one, and the late
  minutes are that arrival minus the start that's stored with the record. They're never negative.
- Once an upload's rows have been read and accepted, every student-period in them is in the register,
  which has one row for each. No other row changes, and a refused upload changes none. This takes the
  store library's word for how its tables behave.

Checked as it runs: each stored record is the merge of its two systems' records, a period's start
can't change on a day that has records, and only the admin can remove a record.

Only tested:

- Reading the CSV files, which uploads are refused, and finding a period's start in the schedules.
- Which records count as conflicts, and writing the lists and the merged file.
- The rest of the precedence, and series of uploads, which are compared with a plain model.
- That an upload is saved whole or not at all through crashes and disk faults, and uploads that race.
- Who may use each route.
- The largest upload, which test/run.py sends to the built server.
