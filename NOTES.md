# Notes

## Open questions about the spec
None.

## Rules that must always hold
The last section of README.md says where an earlier release's data falls short of these.

1. It makes no difference to the merge of two records which file each came from.
2. Whatever the order of rulings and uploads, nobody is reported absent while a system's newest rows for
   that student-period include an excuse, even beside other rows.
3. Whatever the order of rulings and uploads, two late records give the earlier arrival. Late minutes
   are the reported arrival minus the period's start in the schedule in force that day, and are never
   negative.
4. Every student-period in either file is in the merged register and the merged file exactly once.
5. An upload is saved whole or not at all, and one that was acknowledged is never lost.
6. Only the school's staff, and scripts with a live key, can see or change attendance.
7. No day grows too large for the admin to delete.
8. A newly merged record's status is one that a row gave for that student-period. Only a standing
   ruling has any other status reported.
9. A removed admin can see and change nothing, and the newest admin can never be removed.
10. Two ids that differ, other than by the spaces at their ends, are two students.
11. A ruling, once acknowledged, is what the district gets until it's replaced, withdrawn, deleted
    with its day or lapses, and every lapsed one is in the unsettled list.
12. A request to make or withdraw rulings is saved whole or not at all.
13. Only signed-in staff ever see a ruling's reason. It's never in the merged file or the log. A key
    gets an upload's `lapsed_records` with each `reason` null, and may see the rest of each record.
14. An upload's `lapsed_records` has just the records whose rulings that upload made lapse, once each
    and in the register's order, or the first 100 of them.
15. A request that's refused for its query or its body changes nothing.
16. Moving old records to their trimmed ids loses no student-period, even through a crash, and changes
    no unrelated record.

## Other rules
- Unless a ruling says so, a student whom either system saw is never reported as away, and an excuse
  doesn't cancel a late arrival, since statuses win in the order late, present, excused, absent.
- Each system's newest record of a student-period replaces that system's older one, even an excuse,
  since that's how a correction goes through. It's then merged with the other system's newest. So an
  excuse isn't lost when a later export leaves that row out, or when the other system says absent.
- If two files are sent the wrong way round, their records stay under the wrong system until that day
  is deleted.
- A conflict is a student-period that both systems have, where they give different statuses, or both
  say late with different times. A row that only one system has isn't a conflict.
- Students and periods are matched exactly, once the spaces around them are trimmed, including
  no-break and zero-width ones. So `007` isn't `7`, and `S1` isn't `s1`. Ids aren't normalized, or
  checked against a roll. Statuses and column names ignore case, and extra columns are ignored.
- A student's id can have 100 bytes, a period's name 32 and a file 200 columns. A schedule can have
  100 periods, and there can be 5,000 schedules.
- Both files have to be sent, but either may have only its header. A third file gets 400, and so does
  a text field that has either file's name. Other text fields are ignored, even one that holds a
  third export, such as curl's `-F annex=<file`.
- A file that isn't UTF-8 gets one problem, which names the line that has its first bad byte.
- Blank rows are skipped, even above the header. Any other row has to have as many cells as the header.
- README.md's limit on a cell of several lines holds in every column, and in the header. A row gets
  one problem for it, in place of any other. A line ends at LF or CR LF, and not at a CR alone.
- The earliest arrival in either system is kept, whatever its row's status. An absent row's time isn't
  an arrival, and nor is an excused row's that's before the period's start, so both are dropped. A
  present row's time before the start makes a late student present.
- If one file has a student-period twice, its rows are merged by the same precedence.
- Seconds in a time are dropped. A late arrival in the period's first minute is 0 minutes late.
- A late row may have no arrival. If neither system has one, the late minutes are empty.
- Only a late record has late minutes, even if another has an arrival after the period's start.
- A period's start comes from the bell schedules that staff enter. A row is refused if no schedule is
  in force on its date, or that schedule lacks its period.
- A late row whose arrival is before the period's start is refused. Other unlikely dates and times
  aren't: a row dated 2072 is stored, and `late,20:20` is 740 minutes late for 08:00.
- An upload never removes a record, even if a system has since dropped that row. The admin can delete
  the day, which is then uploaded again.
- Moving or dropping a period on a day that has records gets 409, until that day is deleted. That's
  so even if none of the day's records is for that period. Whether a schedule is being set or deleted,
  the message names the first and last such days, and warns that deleting a day loses its rulings. If
  the last is after the schedule's own date, it also says how days can be spared.
- A ruling lapses when an upload changes either system's status or arrival, or brings a system's first
  row, unless the merge then has exactly the ruling's status and arrival. So a ruling of present,
  which has no arrival, lapses when the systems change to `present,07:55`.
- An excuse that another row of its file outranks isn't shown in the lists, and makes no conflict. Its
  coming or going makes no ruling lapse, except that a ruling of absent lapses when it comes.
- A lapsed ruling never stands again, even if the rows change back or the systems catch up later.
- A ruling's status is in lower case. Its arrival may be written as `8:10` or `08:10:30`, which are both
  08:10. Unlike an export's, it can't be empty or have spaces around it. A ruling of late with no
  arrival reports none, even if a system has one.
- A ruling's reason is kept as it was sent, with any spaces around it.
- In a ruling or a withdrawal, an id or a period that's blank or too long gets 400, and a repeated
  period counts toward the 100. As a list's `student`, such an id gives an empty list, even `student=`.
- A query name that a route doesn't take gets 400 even if it has no value, and its case matters. That
  comes after 401, 403, a path that can't be read (404) and a body that's over the route's limit (413).
  A delete with `Content-Length: 0` has no body, but a chunked one has, even if it's empty.
- Any member can replace or withdraw any other's ruling, and no history of rulings is kept.
- Records are in order of date, student and period, and the last two are sorted as text.
- The merged file is made for spreadsheets. It begins with a byte-order mark, and a cell that could
  run as a formula gets a `'` in front.
- One server is one school, and nobody can sign themselves up.
- A key belongs to the school, and works until it's revoked. Making one needs an admin's password. It
  can upload and can download the merged file, and nothing else.
- To replace a member's forgotten password, the admin removes them and adds them again.
