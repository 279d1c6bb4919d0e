# Notes

## Open questions about the spec
Each has the answer that the program gives today.

1. **Which status wins, apart from excused over absent?** The order is late, present, excused,
   absent. So a student whom either system saw is never reported as away, and an excuse doesn't
   cancel a late arrival.
2. **Does the arrival time on a row that isn't late count?** Yes, unless the row is absent. The
   earliest time in either system is kept. If it's before the period's start, the student is present
   and not late.
3. **What if a late row's arrival is before the period's start?** Its late minutes would be negative,
   and the likely cause is a 12-hour clock or the wrong schedule. The upload is refused.
4. **Where does a period's start come from?** The exports don't have it, so staff enter bell
   schedules, each of which is in force from a date until the next one.
5. **What does a second upload of a student-period do?** Each system's newest record replaces that
   system's older one, and is merged with the other system's newest. So a correction goes through,
   and an excuse isn't lost when a later export from the same system leaves that row out.
6. **What is a conflict?** Both systems have the student-period, and they give different statuses, or
   both say late with different times. A row that only one system has isn't a conflict.
7. **Who may use it?** One server is one school, and nobody can sign themselves up. A district
   script's key can upload and can download the merged file, and nothing else.

## Rules that must always hold
1. It makes no difference to the merged record which file each record came from.
2. A student who is excused in either system is never reported absent.
3. When both records are late, the earlier arrival is kept, and the late minutes are that arrival
   minus the period's start. Late minutes are never negative.
4. Every student-period in either file is in the merged register exactly once.
5. An upload is saved whole or not at all, and one that was acknowledged is never lost.
6. Only the school's staff, and scripts with a live key, can see or change attendance.
