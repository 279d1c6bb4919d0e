# Reviews

## 2027-01-07, at 7145bb3

I found one bug, which needs data from an early release. I found none on data that this one saved.

Tried on the built server:
- 5,000 random uploads, rulings, withdrawals, deleted days, kills and paged reads, with odd ids and
  the first and last dates. All agreed with a separate model of the rules, `lapsed_records` included.
- Odd times, dates, quotes, line ends, encodings and forms, and ids that look like formulas.
- Strangers, keys, members and a removed admin, repeated idempotency keys, and 12 uploads at once.
  No reason reached a key or the log.
- 30 kills around a large upload, each data file cut short, two servers on one folder, and data from
  03f0195. Each upload was whole or absent, and damage was harmless or stopped the server's start.
- A year of 2,000 students, which downloads in about 2 s, 20 MiB uploads, and 5,000 schedules.

### Bug: an old record whose id ends in a no-break space can't be corrected or ruled on

**Input.** `~` stands for U+00A0, and period 1 starts at 08:00. Upload these rows to a build of
03f0195, from before such spaces were trimmed. Then start today's build on its data.

    class_register               front_desk
    s1~,2027-01-07,1,absent,     s1,2027-01-07,1,excused,
    s2~,2027-01-07,1,absent,     s2~,2027-01-07,1,present,

1. `GET /unsettled` lists `s2~`. Rule that record absent, with the id just as it's listed.
2. Upload the same two files again, and download the merged file.
3. Send the ruling again.

**The right answer.** The ruling is made, since README.md allows one on any record. The file has one
line for s1, excused, and one for s2, by rules 2 and 4 of NOTES.md and its rule on trimming ids.

**What it did.**
1. The ruling got 404, "one of those periods has no record". `GET /register` with that `student` was
   empty.
2. The upload got 200, and the file had four lines: `s1` excused, `s1~` absent, `s2` present and `s2~`
   present. So the district gets both students twice, and an excused one as absent.
3. The ruling got 200, but went on `s2`. `s2~` was still unsettled, and still reported present.

Deleting the day and uploading it again mends it, but loses that day's rulings. The message of 5ab762b
says that such records stay, but neither README.md nor NOTES.md warned of it.

### For the owner to decide

I saw each of these, and none counts as a bug. These aren't written down:
- **An excuse can be ruled absent if its file has the student-period twice.** With `excused,` and
  `present,` in one file, that system's record is present, and a ruling of absent gets 200.
- **The merged file ignores a parameter that it doesn't know.** `/register.csv?student=s1` gives the
  whole school, and `?form=2027-01-08` gives every day. The lists ignore a misspelled one too.
- **An invisible direction mark (U+200E) beside an id isn't trimmed,** as a zero-width space is. So it
  makes a second student, whose absence the first one's excuse doesn't cover.
- **A ruling's arrival isn't quite "read as in an upload",** as NOTES.md has it. `" 08:10"` and `""`
  get 400.

README.md or NOTES.md already names these, but they can still hurt someone:
- A ditto mark (`"`) in two rows' notes dropped the second row's excuse. The upload got 200, and the
  student was reported absent.
- An old export that was sent again turned an excuse into an absence, and no list pointed it out.
- `present,00:00` cancelled the other system's `late,08:20`, though that is listed as a conflict.
- `Zoë`, with its accent written in two ways, was two students, of whom one was absent.
- One row that a key sent with the year 2072 blocked next term's new bell times, until that day is
  deleted.
- A key's `lapsed_records` shows who ruled and what each system said. That's NOTES.md's open question.

## 2027-01-07, at d937e22

A second review, of what the first left out. I found no new bug. The code hasn't changed, so the bug
above is still open.

Tried on the built server:
- Three years of 2,000 students (8.6 million records), with eight downloads of a year at once beside
  uploads and searches. Also one upload across all 540 days, and deleting 360 of them.
- Downloads during 2,600 uploads, and paging `GET /unsettled` while ruling on each page. Each file
  showed one moment, and no record was skipped or repeated.
- Writes that fail for lack of room, SIGTERM during an upload and a download, and a linked data folder.
  Each upload that got 200 was kept, and none that got 507 was.
- Going back to 786b51b, uploading and deleting there, and upgrading again. The lists were right, and
  the old build refused to start once there was a ruling.
- An export cut short at each byte, two exports joined, the merged file sent back in, chunked,
  compressed and unfinished forms, and repeated or misspelled fields.
- A key revoked in the middle of its upload, four changes of password at once, and reused names.
- The limits of memory. A year downloads with `STET_MEMORY=512M`, and gets 507 with 256M. An upload of
  100,000 different dates gets 413 if their schedule has 100 long-named periods, which no school has.

### For the owner to decide

I saw each of these, and none counts as a bug. These aren't written down, and the worst is first:
- **`DELETE /register/2027-01-07?student=s1` deletes every student's records and rulings for that
  day,** and answers 204. The route has no `student`, but `GET /register` does, so an admin could well
  try it on a mistyped id. After the day was uploaded again, s2, who had been ruled excused, was
  reported absent, and no list pointed that out.
- **A refused change of schedule can ask for days to be deleted that needn't be.** With records on the
  5th to the 7th, a late start for the 5th got "Delete 2027-01-05 first", and then "Delete 2027-01-06
  first". Going on would lose those days' rulings. Putting the usual schedule on the 6th first avoids
  it, but neither the message nor README.md says so.
- **A ruling is accepted even if its record has changed since the member looked.** A student was
  unsettled, absent against present, and an upload then corrected the absence to present. A ruling of
  absent that came just after got 200 and stood, and the record was in neither `GET /unsettled` nor
  `GET /conflicts`. In the other order, it would have lapsed.
- **A different upload under a used `Idempotency-Key` gets 409 `already_done`, and isn't saved.** So a
  script that uses the date as its key is told that its correction is done, while the student stays
  absent. A true retry gets the same reply, so it can't recover a lost `lapsed_records`.
- **The same file sent as both exports gets 200.** The class register's `absent` replaced the front
  desk's excuse, with no conflict. The merged file is accepted as an export too, and then an id that it
  guarded with `'` becomes a second student.

NOTES.md already names these, but they can still hurt someone:
- `007` absent and `7` excused were two students. A spreadsheet that saves an export can make that
  change.
- An excuse in a third export, sent as a text field, was left out. The upload got 200, and the student
  was reported absent.
- A `present` row that was once sent as the wrong system's outlasted its own system's correction to
  absent, though that is listed as unsettled.
- Unlikely times are believed, and that goes for schedules too. With a period entered as `1:00` for
  13:00, `late,13:05` was 725 minutes late. Mending the schedule then needs its days deleted.
