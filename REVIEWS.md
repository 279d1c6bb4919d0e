# Reviews

## 2027-01-07, at 7145bb3

I found one bug, which needs data from an early release. I found none on data that this one saved.

Tried on the built server:
- 5,000 random uploads, rulings, withdrawals, deleted days, kills and paged reads, with odd ids and
  the first and last dates. All agreed with a separate model of the rules, `lapsed_records` included.
- Odd times, dates, quotes, line ends, encodings and forms, and ids that look like formulas.
- Strangers, keys, members and a removed admin, repeated idempotency keys, and 12 uploads at once.
  No reason reached a key or the log.
- 30 kills around a large upload, each data file cut short, two servers on one folder, and data from
  03f0195. Each upload was whole or absent, and damage was harmless or stopped the server's start.
- A year of 2,000 students, which downloads in about 2 s, 20 MiB uploads, and 5,000 schedules.

### Bug: an old record whose id ends in a no-break space can't be corrected or ruled on

**Input.** `~` stands for U+00A0, and period 1 starts at 08:00. Upload these rows to a build of
03f0195, from before such spaces were trimmed. Then start today's build on its data.

    class_register               front_desk
    s1~,2027-01-07,1,absent,     s1,2027-01-07,1,excused,
    s2~,2027-01-07,1,absent,     s2~,2027-01-07,1,present,

1. `GET /unsettled` lists `s2~`. Rule that record absent, with the id just as it's listed.
2. Upload the same two files again, and download the merged file.
3. Send the ruling again.

**The right answer.** The ruling is made, since README.md allows one on any record. The file has one
line for s1, excused, and one for s2, by rules 2 and 4 of NOTES.md and its rule on trimming ids.

**What it did.**
1. The ruling got 404, "one of those periods has no record". `GET /register` with that `student` was
   empty.
2. The upload got 200, and the file had four lines: `s1` excused, `s1~` absent, `s2` present and `s2~`
   present. So the district gets both students twice, and an excused one as absent.
3. The ruling got 200, but went on `s2`. `s2~` was still unsettled, and still reported present.

Deleting the day and uploading it again mends it, but loses that day's rulings. The message of 5ab762b
says that such records stay, but neither README.md nor NOTES.md warned of it.

### For the owner to decide

I saw each of these, and none counts as a bug. These aren't written down:
- **An excuse can be ruled absent if its file has the student-period twice.** With `excused,` and
  `present,` in one file, that system's record is present, and a ruling of absent gets 200.
- **The merged file ignores a parameter that it doesn't know.** `/register.csv?student=s1` gives the
  whole school, and `?form=2027-01-08` gives every day. The lists ignore a misspelled one too.
- **An invisible direction mark (U+200E) beside an id isn't trimmed,** as a zero-width space is. So it
  makes a second student, whose absence the first one's excuse doesn't cover.
- **A ruling's arrival isn't quite "read as in an upload",** as NOTES.md has it. `" 08:10"` and `""`
  get 400.

README.md or NOTES.md already names these, but they can still hurt someone:
- A ditto mark (`"`) in two rows' notes dropped the second row's excuse. The upload got 200, and the
  student was reported absent.
- An old export that was sent again turned an excuse into an absence, and no list pointed it out.
- `present,00:00` cancelled the other system's `late,08:20`, though that is listed as a conflict.
- `Zoë`, with its accent written in two ways, was two students, of whom one was absent.
- One row that a key sent with the year 2072 blocked next term's new bell times, until that day is
  deleted.
- A key's `lapsed_records` shows who ruled and what each system said. That's NOTES.md's open question.
