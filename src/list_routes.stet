// The routes that list records: all of them, the conflicts, or those that need a person.
import json { Json }
import server/http { Request, SignedIn }
import server/store
import server/verbs { Verbs }
import ./date_range { DateRange }
import ./entry { Entry }
import ./spaces
import ./state { database, State, StudentId }
import ./strict
import ./student_records
import ./views { record_view, RecordView }

pub fn add_routes(edit router: http.Router<Text>) {
  router.read("GET /register", list)
  router.read("GET /conflicts", list)
  router.read("GET /unsettled", list)
}

data RecordsView { records: List<RecordView>, next: Text? }
RecordsView is Json { writes_null = true }

type PageSize = Int where 1 <= it <= 1_000
data Paging is http.Query { cursor: Text = "", limit: PageSize = 200 }

// A blank `student` names nobody, and mustn't be taken to mean everyone.
data Filter { student: Text? }
Filter is http.Query { null_is_none = false }

// The three lists. Their names are those in their routes' paths.
type Listing = register | conflicts | unsettled

fn list(
  _: SignedIn<Text>,
  request: Request,
  days: DateRange,
  filter: Filter,
  paging: Paging,
) -> RecordsView {
  strict.check_query(request, ["from", "to", "student", "cursor", "limit"])
  days.check()
  listing = Listing.from_name(request.route().trim_prefix("/"))
    else panic("a list's route is named for its listing")
  page = database.read(request, state => match filter.student {
    some(student) => listing.page_of_student(state, student, days, paging)
    none => listing.page_of_everyone(state, days, paging)
  })

  RecordsView { records: page.items, next: page.next }
}

fn Listing.has(self, entry: Entry) -> Bool {
  match self {
    :register => true
    :conflicts => entry.is_conflict()
    :unsettled => entry.is_unsettled()
  }
}

fn Listing.page_of_everyone(
  self,
  state: State,
  days: DateRange,
  paging: Paging,
) -> store.Page<RecordView> {
  (DateRange { from, to }, Paging { cursor, limit }) = (days, paging)
  indexed = match self {
    :register => return state.register.all().from(from).through(to).page(cursor, limit, record_view)
    :conflicts => state.register.all_by(it => it.conflicts)
    :unsettled => state.register.all_by(it => it.unsettled)
  }

  indexed.from(from).through(to).page(cursor, limit, record_view)
}

fn Listing.page_of_student(
  self,
  state: State,
  asked: Str,
  days: DateRange,
  paging: Paging,
) -> store.Page<RecordView> {
  student = StudentId.of(spaces.trim(asked)) else return store.Page {}
  (DateRange { from, to }, Paging { cursor, limit }) = (days, paging)
  page = student_records.page(state, student, from, to, cursor, limit, entry => @has(entry))
  store.Page { items: page.items.map(((slot, entry)) => record_view(slot, entry)), next: page.next }
}
