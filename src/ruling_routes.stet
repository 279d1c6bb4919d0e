// The routes by which the office settles records.
import error
import json { Json }
import time { Date }
import server/http { Request, Response, SignedIn }
import server/verbs { Verbs }
import ./clock
import ./entry { Objection }
import ./mark { Mark, Status }
import ./ruling { Reason, Ruling }
import ./ruling_changes { RulingRefused }
import ./spaces
import ./state { database, PeriodName, Slot, StudentId }
import ./strict
import ./views { record_view, RecordView }

pub fn add_routes(edit router: http.Router<Text>) {
  router.write("POST /rulings", make)
  router.write("POST /rulings/withdraw", withdraw)
}

type NamedPeriods = List<Text> where 1 <= it.size <= 100

// The records that a request names, once each and in the register's order.
fn slots_named(student_id: Str, date: Date, periods: [Text]) -> List<Slot> {
  student = error.check_field(
    "student",
    StudentId.of(spaces.trim(student_id)),
    "has to be 1 to 100 bytes long",
  )
  var names = periods.map(name => {
    error.check_field(
      "periods",
      PeriodName.of(spaces.trim(name)),
      "each has to be 1 to 32 bytes long",
    )
  })

  names.sort()
  names.dedup()
  names.map(period => (date, student, period))
}

data NewRuling is Json {
  student: Text,
  date: Date,
  periods: NamedPeriods,
  status: Status,
  arrival: Text?,
  reason: Reason,
}

fn NewRuling.mark(self) -> Mark {
  text = @arrival else return Mark { status: @status }
  error.check(@status is :late, "only a ruling of late can have an arrival")
  arrival =
    error.check_field("arrival", clock.parse(text), "has to be a 24-hour time, such as 08:05")
  Mark { status: :late, arrival }
}

data Ruled is Json { records: List<RecordView> }
data ObjectionView is Json { error: Text, message: Text }

table explain(objection: Objection) -> Str {
  :is_excused      => "a system excuses the student, so they can't be ruled absent"
  :both_are_late   => "both systems say late, so the earlier arrival is kept"
  :is_before_start => "the arrival is before the period's start"
}

fn refuse(refused: RulingRefused) -> Response {
  message = "Nothing was saved. In period {refused.period}, {explain(refused.objection)}."
  http.json(409, json.encode(ObjectionView { error: "conflict", message }))
}

fn make(caller: SignedIn<Text>, request: Request, new: NewRuling) -> Response {
  strict.check_query(request, [])
  slots = slots_named(new.student, new.date, new.periods)
  mark = new.mark()
  database.write(request, caller, (state, tx) => {
    member =
      tx.members.get(tx.user_id) else panic("a write checks that its caller is still a member")
    ruling = Ruling { mark, reason: new.reason, by: member.name, at: tx.now }
    records = ruling_changes.rule(edit state, slots, ruling) catch RulingRefused(refused) {
      return refuse(refused)
    }

    http.json_of(200, Ruled { records: records.map(((slot, entry)) => record_view(slot, entry)) })
  })
}

data Withdrawal is Json { student: Text, date: Date, periods: NamedPeriods }

fn withdraw(caller: SignedIn<Text>, request: Request, withdrawal: Withdrawal) -> Response {
  strict.check_query(request, [])
  slots = slots_named(withdrawal.student, withdrawal.date, withdrawal.periods)
  database.write(request, caller, (state, _) => {
    ruling_changes.withdraw(edit state, slots)
    http.empty(204)
  })
}
