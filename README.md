# Attendance Export Merger

A school keeps attendance in two systems, the teachers' class registers and the front desk's sign-in
log, and the two often disagree. This HTTP service takes both systems' CSV exports, and merges them
into one record for each student, date and period. It lists the records where the systems conflict,
lets the office settle them, and serves the merged file for the district's report. One server is for
one school.

## How records are merged

- **Statuses win in the order late, present, excused, absent.** So an excuse beats an absence, but it
  doesn't cancel a late arrival.
- **The earliest arrival is kept,** whatever its row's status, and late minutes are counted from the
  period's start. A present row's time from before the start makes a late student present. An absent
  row's time isn't an arrival, and nor is an excused row's from before the start.
- **Staff enter the bell schedules** that say when each period starts. An upload is refused if a row's
  period isn't in its day's schedule, or a late row's arrival is before the period's start.
- **Each system's newest record replaces its own older one,** and is then merged with the other
  system's. A record stays if a later export leaves its row out. To remove it, the admin deletes the
  day, which is then uploaded again.
- **A conflict** is a record that both systems have, where they give different statuses, or both say
  late with different times.

NOTES.md lists the rules that must always hold, and the finer points.

## Running it

Build the server, and start it:

    stet build
    ADMIN_NAME=admin ADMIN_PASSWORD='a long password' tmp/main

The admin is added on the first start. `HOST` and `PORT` default to 127.0.0.1:8080, and `DATA`, the
folder for its data, to `data`. In another terminal, sign in, enter a bell schedule, upload two
exports, and then read the conflicts and the merged file:

    URL=http://127.0.0.1:8080
    TOKEN=$(curl -s $URL/login --json '{"name": "admin", "password": "a long password"}' |
      sed 's/.*"token":"\([^"]*\)".*/\1/')
    AUTH="Authorization: Bearer $TOKEN"

    curl -X PUT $URL/schedules/2027-01-04 -H "$AUTH" \
      --json '{"periods": [{"name": "1", "start": "08:00"}, {"name": "2", "start": "09:00"}]}'

    HEADER=student,date,period,status,arrival
    printf '%s\n' $HEADER s1,2027-01-07,1,absent, s2,2027-01-07,1,late,08:15 > classes.csv
    printf '%s\n' $HEADER s1,2027-01-07,1,excused, s2,2027-01-07,1,late,08:12 > desk.csv
    curl $URL/uploads -H "$AUTH" -F class_register=@classes.csv -F front_desk=@desk.csv

    curl $URL/conflicts -H "$AUTH"
    curl "$URL/register.csv?from=2027-01-01&to=2027-01-31" -H "$AUTH"

The last of those prints:

    student,date,period,status,arrival,late_minutes
    s1,2027-01-07,1,excused,,
    s2,2027-01-07,1,late,08:12,12

A district script needs a key, which it sends in place of the token. The key is shown only once.

    curl $URL/keys -H "$AUTH" --json '{"label": "nightly", "password": "a long password"}'

## Settling a conflict

Say that s3 signs in at the desk, and then skips class. The merge has them present.

    printf '%s\n' $HEADER s3,2027-01-07,1,absent, > classes.csv
    printf '%s\n' $HEADER s3,2027-01-07,1,present,07:55 > desk.csv
    curl $URL/uploads -H "$AUTH" -F class_register=@classes.csv -F front_desk=@desk.csv

1. See what needs a person. This lists s3, but not s1 or s2, since the merge settles absent against
   excused, and late against late.

       curl $URL/unsettled -H "$AUTH"

2. Make a ruling. Any member can, on any record, whether or not it's a conflict. It names 1 to 100
   periods, and a reason of up to 200 bytes. A ruling of `late` may also have `"arrival": "08:10"`.

       curl $URL/rulings -H "$AUTH" --json '{"student": "s3", "date": "2027-01-07",
         "periods": ["1"], "status": "absent", "reason": "Signed in, then skipped class"}'

   The merged file now has `s3,2027-01-07,1,absent,,`, and s3 is no longer unsettled. It's still in
   `GET /conflicts`, with what each system said. In the lists, a record's `ruling` has its `status`,
   `arrival`, `reason`, `by`, `at` and `lapsed`. The reason is never in the merged file or the log.

3. Look at `GET /unsettled` again after later uploads. A ruling stands if they repeat or leave out its
   rows. It lapses if either system's record changes, or a system sends its first, unless the merge
   then has exactly the ruling's status and arrival. A ruling of absent also lapses when any row
   brings an excuse. The merge is then reported again, and the record is unsettled until you rule again
   or withdraw.

   An upload's reply counts the rulings that it made lapse as `lapsed`, and lists the first 100 of
   their records as `lapsed_records`, in the form and order of `GET /register`. If the upload was sent
   with a key, each ruling's `reason` is null, since only signed-in staff may see it.

4. To go back to the merge, withdraw the ruling. If the conflict needs a person, it's unsettled again.

       curl $URL/rulings/withdraw -H "$AUTH" \
         --json '{"student": "s3", "date": "2027-01-07", "periods": ["1"]}'

A ruling is saved for all of its periods or none. It gets 400 for a bad field, and then 404 if one of
its records doesn't exist. Then it gets 409 for absent where either system says excused, for any
record where both say late, or for an arrival before the period's start. An excuse counts even beside
other rows in its file, until that system uploads the student-period without one.

## A late start for one day

A schedule is in force until the next one, so a late start on the 5th takes two. Put the usual
schedule on the 6th first, so that the days from then on don't change.

    curl -X PUT $URL/schedules/2027-01-06 -H "$AUTH" \
      --json '{"periods": [{"name": "1", "start": "08:00"}, {"name": "2", "start": "09:00"}]}'
    curl -X PUT $URL/schedules/2027-01-05 -H "$AUTH" \
      --json '{"periods": [{"name": "1", "start": "10:00"}, {"name": "2", "start": "11:00"}]}'

If the 5th already has records, the second gets 409. The admin then sends `DELETE /register/2027-01-05`,
which loses that day's rulings. Put the late start again, and upload that day's files again.

## Replacing an admin

If an admin leaves, or their password is stolen:

1. Restart the server with a new `ADMIN_PASSWORD`, and an `ADMIN_NAME` that no admin has ever had and
   no member has now. Any other name adds nobody. Adding an admin removes nobody.
2. Sign in as the new admin, and find the old one's `id` with `GET /staff`.
3. Send `DELETE /staff/:id`. It answers 204, and ends their sessions at once.
4. Afterwards, check `GET /staff` and `GET /keys`, and delete any that you don't trust. The accounts
   and keys that the old admin made keep working, and they may know those passwords and keys.

An admin can remove any earlier admin, but gets 403 for themselves or a later one.

## Routes

| Route | Who | What it does |
|-|-|-|
| `POST /uploads` | staff, script | Merges the form's files `class_register` and `front_desk`, and answers with the counts `records`, `conflicts` and `lapsed`, and the list `lapsed_records`. If any line is bad, it saves nothing, and answers 422 with up to 100 `problems`, each with its file and line |
| `GET /register.csv` | staff, script | The merged file |
| `GET /register`, `GET /conflicts`, `GET /unsettled` | staff | Records as they're reported, beside what each system said and any ruling. For another page, pass the reply's `next` as `cursor`. `limit` is 200, and at most 1,000 |
| `POST /rulings` | staff | Gives records a ruling, in place of any earlier one, and answers with those `records` |
| `POST /rulings/withdraw` | staff | Removes rulings, standing or lapsed. If one of the periods has none, it changes nothing and answers 404 |
| `DELETE /register/:date` | admin | Deletes a day's records, and their rulings |
| `GET /schedules`, `PUT` and `DELETE /schedules/:from` | staff | Bell schedules. Each is in force from its date until the next one |
| `GET` and `POST /staff`, `DELETE /staff/:id` | admin | Staff accounts. A new one has a `name` and a `password` |
| `GET` and `POST /keys`, `DELETE /keys/:id` | admin | Keys for district scripts |
| `POST /password`, `POST /logout` | staff | The first takes `old_password` and `new_password` |
| `POST /login`, `GET /healthz` | anyone | |

The merged file and the three lists take `from` and `to` dates, which are optional and inclusive. The
lists also take a `student`, and then give only that student's records.

The routes for uploads, the merged file, the lists, rulings, days and schedules answer 400 to any query
name that they don't take, and do nothing. So does deleting a day or a schedule if the request has a
body. There's no way to delete one student's records.

An export is UTF-8 CSV with the columns `student`, `date`, `period`, `status` and `arrival` (or
`arrival time`), in any order. Dates look like 2027-01-07, and times are on the 24-hour clock. A file
can have 50,000 rows, and an upload 20 MiB. A day can have 100,000 records, and an upload that would
give it more gets 409 and saves nothing. There can be 5,000 schedules. One download can be 128 MiB,
which is over a year for 2,000 students. Past that it gets 422, so ask for fewer days.

## Limits to know about

- **An old export that's sent again can undo its own system's excuse,** with no warning. A system's
  newest record replaces its older one, since that's how a correction goes through. An old export,
  or two files sent the wrong way round, can also make rulings lapse, and those have to be made again.
- **A note of several lines can be taken for a stray quote.** Two ditto marks (`"`) would make one
  cell of the rows between them. So a cell is a problem if it runs over several lines and, cut at its
  commas and line ends, has one piece that reads as a date and another that reads as a status. The
  upload gets 422, with the line where that row begins. If the note is real, reword it or put it on
  one line.
- **A present row's time is believed,** even if it's 00:00 or on the 12-hour clock. So `present,1:20`
  cancels the other system's `late,13:20`. That's listed as a conflict.
- **Ids that only look alike are different students.** `Zoë` is two students if one system writes its
  accent as a separate character, and then one's excuse doesn't cover the other's absence. An invisible
  direction mark (U+200E) beside an id makes a second student too.
- **The server can't tell which system a file came from.** It accepts the same file as both exports,
  and it accepts the merged file as an export. Each file replaces what its field's system had said. If
  two files are sent the wrong way round, their records stay under the wrong system until that day is
  deleted.
- **An `Idempotency-Key` is good for one upload.** Any upload under a key that its sender has used in
  the past day gets 409 `already_done` and isn't saved, even if its rows are different. Only a file
  that can't be read gets its own refusal first. So send a correction under a new key.
- **A ruling is accepted even if its record has changed since the member looked.** It then stands,
  even if that change would have made it lapse had the ruling come first.

## What's proved, and what's tested

The compiler proves these steps for all inputs:

- **Reading.** In a file that's accepted, each CSV row below the header that isn't blank is read once,
  with its own student, date, period and status. Only the spaces at a cell's ends are taken off.
- **Accepting.** Rows that have been read are refused just when one doesn't fit its day's schedule, and
  then nothing changes.
- **Merging.** Each student-period in an upload is stored once, with the status and arrival that the
  rules above give. No other record changes. If it's new, or is in both files, swapping the files gives
  the same merge.
- **Excuses and lateness.** Whatever the order of uploads and rulings, nobody is reported absent while a
  system's newest rows excuse them, and two late times give the earlier one. Late minutes are counted
  from the start in that day's schedule, and are never negative.
- **Rulings.** A valid ruling or withdrawal is refused just for the causes given above. Otherwise it
  changes just the records that it names. A ruling is reported while it stands. An upload makes it
  lapse just as described above, and its record then counts as unsettled.
- **An upload's reply** counts just the rulings that it made lapse, and names the first 100 in order. It
  has no reasons if the server takes the caller for a key.
- **The merged file** has one line for each record of the days that were asked for, which says what's
  reported, apart from any `'` that guards a formula. It has nothing else but the header.
- **Routes.** All but `POST /login` and `GET /healthz` are declared to need a session or a key. None
  moves or drops a period on a day that has records, or lets anyone but an admin delete a student-period.

The proofs take the store library's word for how its tables behave. They don't promise that a request
finishes, or that it fits the limits on size. The limits on a day's records and on the number of
schedules are checked at every write.

The rest is only tested:

- **The code between those steps,** which takes a request apart and sends the reply. The whole server is
  compared with a plain model, over random series of uploads, rulings and other changes.
- **Which files are accepted,** including stray quotes, times that aren't written as HH:MM, and what a
  refusal says. So is refusing a query name or a body that a route doesn't take.
- **Which records are conflicts** and which of those need a person, what the three lists show, the rest
  of an upload's reply, and the order of the merged file's lines.
- **Crashes, disk faults and races.** An upload, a ruling or a withdrawal is saved whole or not at all,
  and isn't lost once it's acknowledged.
- **Who may do what.** That covers signing in, telling a key from staff, removing members, and keeping
  reasons out of the log and away from keys and strangers.
- **The largest upload and the largest day,** which test/run.py tries on the built server.

To run the proofs and the tests:

    stet prove --thorough
    stet test --thorough --scripts

## Data from an earlier release

A new school can skip this section.

**The first start takes longer,** since it reads every record. That's about three seconds for a year of
2,000 students. Once there's a ruling, or an excuse that another row of its file outranks, a release
from before those won't start on the data.

**Records under an id with spaces at its ends move to the trimmed id when the server starts.** Release
03f0195 saved such ids. The move covers any kind of space at either end, but an id of nothing but
spaces stays as it is.

- Where the trimmed id already has the same system's record, that one stays, even if the old one was an
  excuse. Otherwise, several from one system merge as the rows of one file do, and a ruling on the
  trimmed id lapses as it would for an upload.
- Moving takes about 40 seconds for each million records. If it's stopped, the next start goes on. If
  it can't be saved, as on a full disk, the server doesn't start.
- It's proved that each student-period still has a record afterward, and that no unrelated record
  changes. That every such record moves, what it's merged into and crashes during the move are only
  tested.

**These limits remain,** and the proofs don't mend them:

- **An old period's name isn't trimmed.** Release 03f0195 let a name end in a no-break space. No upload
  or ruling can reach that period's records, and they stay until their day is deleted.
- **An old record may not know of an excuse** that another row of its file outranked. It can be ruled
  absent until that file is uploaded again.
- **An old record may have an excuse's time from before the period's start.** The time is dropped when
  either system uploads that student-period again, or when the move merges it with another record.
  That alone makes no ruling lapse. But if one file had both that excuse and a late row, they were
  saved as that system's `present`, which only a new row from the same system replaces.
- **Admins from before admins could be removed** are ordered by the server's clock at the time that
  each was added. Any admin who has been added since is later, whatever the clock says.
