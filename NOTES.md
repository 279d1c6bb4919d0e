# Notes

## Open questions about the spec
None.

## Rules that must always hold
The last section of README.md says where an earlier release's data falls short of these.

1. It makes no difference to the merge of two records which file each came from.
2. Whatever the order of rulings and uploads, nobody is reported absent while a system's newest rows for
   that student-period include an excuse, even beside other rows.
3. Whatever the order of rulings and uploads, two late records give the earlier arrival. Late minutes
   are the reported arrival minus the period's start in the schedule in force that day, and are never
   negative.
4. Every student-period in either file is in the merged register and the merged file exactly once. Two
   ids that differ, other than by the spaces at their ends, are two students.
5. A newly merged record's status is one that a row gave for that student-period. Only a standing
   ruling has any other status reported.
6. An upload, or a request to make or withdraw rulings, is saved whole or not at all. A request that's
   refused for its query or its body changes nothing. An upload that was acknowledged is never lost.
7. A ruling, once acknowledged, is what the district gets until it's replaced, withdrawn, deleted with
   its day or lapses. Every lapsed one is in the unsettled list. An upload's `lapsed_records` has just
   the records whose rulings it made lapse, once each and in the register's order, or the first 100.
8. Only the school's current staff, and scripts with a live key, can see or change attendance. A removed
   admin can see and change nothing, and the newest admin can never be removed.
9. Only signed-in staff ever see a ruling's reason. It's never in the merged file or the log. A key
   gets an upload's `lapsed_records` with each `reason` null, and may see the rest of each record.
10. No day grows too large for the admin to delete.
11. Moving old records to their trimmed ids loses no student-period, even through a crash, and changes
    no unrelated record.

## Other rules

### Reading an upload
- Either file may have only its header. A missing or third file gets 400, and so does a text field that
  has either file's name. Other text fields are ignored, even one that holds a third export, such as
  curl's `-F annex=<file`.
- A file that isn't UTF-8 gets one problem, which names the line that has its first bad byte.
- Blank rows are skipped, even above the header. Any other row has to have as many cells as the header.
- README.md's limit on a cell of several lines holds in every column, and in the header. A row gets
  one problem for it, in place of any other. A line ends at LF or CR LF, and not at a CR alone.
- Students and periods are matched exactly, once the spaces around them are trimmed, including
  no-break and zero-width ones. So `007` isn't `7`, and `S1` isn't `s1`. Ids aren't checked against a
  roll. Statuses and column names ignore case, and extra columns are ignored.
- A student's id can have 100 bytes, a period's name 32 and a file 200 columns. A schedule can have
  100 periods.
- Seconds in a time are dropped, so a late arrival in the period's first minute is 0 minutes late.
- Unlikely dates and times aren't refused. A row dated 2072 is stored, and `late,20:20` is 740 minutes
  late for 08:00.

### Merging
- If one file has a student-period twice, its rows are merged by the same precedence. An excuse that's
  outranked in this way isn't shown in the lists, and makes no conflict.
- Only a late record has late minutes, even if another has an arrival after the period's start. A late
  row may have no arrival, and if neither system has one, the late minutes are empty.

### Rulings
- A ruling's status is in lower case. Its arrival may be written as `8:10` or `08:10:30`, which are both
  08:10. Unlike an export's, it can't be empty or have spaces around it. A ruling of late with no
  arrival reports none, even if a system has one. Its reason is kept with any spaces around it.
- In a ruling or a withdrawal, an id or a period that's blank or too long gets 400, and a repeated
  period counts toward the 100.
- Only a system's status and arrival count as a change to its record, so an outranked excuse makes no
  ruling lapse but one of absent. A ruling of present has no arrival, so it lapses when the systems
  change to `present,07:55`.
- A lapsed ruling never stands again, even if the rows change back or the systems catch up later.
- Any member can replace or withdraw any other's ruling, and no history of rulings is kept.

### Schedules
- Moving or dropping a period on a day that has records gets 409, even if none of the day's records is
  for that period. Whether a schedule is being set or deleted, the message names the first and last
  such days, and warns that deleting a day loses its rulings. If the last is after the schedule's own
  date, it also says how days can be spared.

### Requests and replies
- A query name that a route doesn't take gets 400 even if it has no value, and its case matters. That
  comes after 401, 403, a path that can't be read (404) and a body that's over the route's limit (413).
  A delete with `Content-Length: 0` has no body, but a chunked one has, even if it's empty.
- A list's `student` that's blank or too long gives an empty list, even `student=`.
- Records are in order of date, student and period, and the last two are sorted as text.
- The merged file is made for spreadsheets. It begins with a byte-order mark, and a cell that could
  run as a formula gets a `'` in front.

### Accounts
- Nobody can sign themselves up. To replace a member's forgotten password, the admin removes them and
  adds them again.
- A key belongs to the school, and works until it's revoked. Making one needs an admin's password.
