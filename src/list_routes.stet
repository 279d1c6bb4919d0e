// The routes that list records: all of them, the conflicts, or those that need a person.
import json { Json }
import server/http { Request, SignedIn }
import server/store
import server/verbs { Verbs }
import ./date_range { DateRange }
import ./entry { Entry }
import ./spaces
import ./state { database, State, StudentId }
import ./strict
import ./student_records
import ./views { record_view, RecordView }

pub fn add_routes(edit router: http.Router<Text>) {
  router.read("GET /register", list_register)
  router.read("GET /conflicts", list_conflicts)
  router.read("GET /unsettled", list_unsettled)
}

data RecordsView { records: List<RecordView>, next: Text? }
RecordsView is Json { writes_null = true }

type PageSize = Int where 1 <= it <= 1_000
data Paging is http.Query { cursor: Text = "", limit: PageSize = 200 }

// A blank `student` names nobody, and mustn't be taken to mean everyone.
data Filter { student: Text? }
Filter is http.Query { null_is_none = false }

type Listing = register | conflicts | unsettled

fn Listing.has(self, entry: Entry) -> Bool {
  match self {
    :register => true
    :conflicts => entry.is_conflict()
    :unsettled => entry.is_unsettled()
  }
}

fn Listing.page(self, state: State, days: DateRange, paging: Paging) -> store.Page<RecordView> {
  (DateRange { from, to }, Paging { cursor, limit }) = (days, paging)
  match self {
    :register => state.register.all().from(from).through(to).page(cursor, limit, record_view)
    :conflicts => {
      rows = state.register.all_by(it => it.conflicts).from(from).through(to)
      rows.page(cursor, limit, record_view)
    }
    :unsettled => {
      rows = state.register.all_by(it => it.unsettled).from(from).through(to)
      rows.page(cursor, limit, record_view)
    }
  }
}

fn Listing.reply(
  self,
  request: Request,
  days: DateRange,
  filter: Filter,
  paging: Paging,
) -> RecordsView {
  strict.check_query(request, ["from", "to", "student", "cursor", "limit"])
  days.check()
  database.read(request, state => {
    asked = filter.student else {
      page = @page(state, days, paging)
      return RecordsView { records: page.items, next: page.next }
    }

    student = StudentId.of(spaces.trim(asked)) else return RecordsView { records: [], next: none }
    page = student_records.page(
      state,
      student,
      days.from,
      days.to,
      paging.cursor,
      paging.limit,
      entry => @has(entry),
    )
    RecordsView {
      records: page.items.map(((slot, entry)) => record_view(slot, entry)),
      next: page.next,
    }
  })
}

fn list_register(
  _: SignedIn<Text>,
  request: Request,
  days: DateRange,
  filter: Filter,
  paging: Paging,
) -> RecordsView {
  Listing.register.reply(request, days, filter, paging)
}

fn list_conflicts(
  _: SignedIn<Text>,
  request: Request,
  days: DateRange,
  filter: Filter,
  paging: Paging,
) -> RecordsView {
  Listing.conflicts.reply(request, days, filter, paging)
}

fn list_unsettled(
  _: SignedIn<Text>,
  request: Request,
  days: DateRange,
  filter: Filter,
  paging: Paging,
) -> RecordsView {
  Listing.unsettled.reply(request, days, filter, paging)
}
