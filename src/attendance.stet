// The routes that upload attendance and read it back.
import error
import json { Json }
import multipart
import time { Date }
import server/http { Request, Response, SignedIn }
import server/store
import server/verbs { Verbs }
import ./accounts { Admin }
import ./date_range { DateRange }
import ./entry { Entry, Source }
import ./export_file { max_problems, Problem }
import ./keys
import ./spaces
import ./state { database, State, StudentId }
import ./strict
import ./student_records
import ./upload
import ./views { record_view, RecordView }

// Either can change 100,000 records at once, each with its ruling.
const upload_limits = http.Options {
  max_body: 20 << 20,
  memory: 768 << 20,
  cpu: 20s,
  time_limit: 120s,
}

const delete_limits = http.Options { memory: 768 << 20, cpu: 20s }

pub fn add_routes(edit router: http.Router<Text>) {
  router.with(keys.open_to_scripts, scripts => {
    scripts.with(upload_limits, group => group.write("POST /uploads", receive))
  })

  router.read("GET /register", list_register)
  router.read("GET /conflicts", list_conflicts)
  router.read("GET /unsettled", list_unsettled)
  router.with(delete_limits, group => group.write("DELETE /register/:date", delete_day))
}

// Uploading

data Refusal is Json { error: Text, message: Text, problems: List<Problem> }

fn refuse(problems: [Problem]) -> Response {
  refusal = Refusal {
    error: "bad_rows",
    message: "Nothing was saved. Mend these lines, and upload both files again.",
    problems: problems.first_items(max_problems),
  }

  http.json(422, json.encode(refusal))
}

fn read_export(form: multipart.Form, source: Source) -> export_file.Contents {
  file = form.file(source.name)
    else fail error.bad_request("the form needs the files class_register and front_desk")
  is_also_text = not form.fields.get_all(source.name).is_empty()
  error.check(not is_also_text, "an export has to be sent as a file, and not as a text field")
  export_file.read(source, file.content)
}

const max_lapsed_records = 100

data UploadView is Json {
  records: Int,
  conflicts: Int,
  lapsed: Int,
  lapsed_records: List<RecordView>,
}

fn upload_view(state: State, summary: upload.Summary, is_for_staff: Bool) -> UploadView {
  claim result.lapsed == summary.lapsed.size
  claim result.lapsed_records.size == min(summary.lapsed.size, 100)
  claim every at, record in result.lapsed_records {
    (date, student, period) = summary.lapsed[at]
    record.date == date and record.student == student and record.period == period
  }

  // The harm: a reason that reaches someone who isn't staff.
  claim is_for_staff or every record in result.lapsed_records { record.ruling?.reason is none }

  upload.Summary { records, conflicts, lapsed } = summary
  lapsed_records = lapsed.first_items(max_lapsed_records).map(slot => {
    entry = state.register.get(slot) else panic("an upload removes no record")
    record = record_view(slot, entry)
    if is_for_staff { record } else { record.without_reason() }
  })

  UploadView { records, conflicts, lapsed: lapsed.size, lapsed_records }
}

fn receive(caller: SignedIn<Text>, request: Request, form: multipart.Form) -> Response {
  strict.check_query(request, [])
  contents = request.compute(() => {
    // A third file would be silently left out of the register.
    error.check(form.files.size <= 2, "the form can have only two files")
    register = read_export(form, :class_register)
    desk = read_export(form, :front_desk)
    Frozen.of(export_file.Contents {
      rows: register.rows + desk.rows,
      problems: register.problems + desk.problems,
    })
  })

  if not contents.problems.is_empty() { return refuse(contents.problems) }
  database.write(request, caller, (state, tx) => {
    summary = upload.apply(edit state, contents.rows) catch refused {
      return refuse(refused.problems)
    }

    // A key may upload, but it isn't a member, and only members may see a ruling's reason.
    is_for_staff = tx.members.get(tx.user_id) is not none
    http.json_of(200, upload_view(state, summary, is_for_staff))
  })
}

// An upload never removes a record, so this is the way to undo a wrong student, date or schedule.
fn delete_day(admin: Admin, request: Request, date: Date) -> Response {
  strict.check_query(request, [])
  strict.check_no_body(request)
  database.write(request, admin, (state, _) => {
    if state.register.remove_range(:under(date)).is_empty() { fail error.not_found() }
    http.empty(204)
  })
}

// Reading

data RecordsView { records: List<RecordView>, next: Text? }
RecordsView is Json { writes_null = true }

type PageSize = Int where 1 <= it <= 1_000
data Paging is http.Query { cursor: Text = "", limit: PageSize = 200 }

// A blank `student` names nobody, and mustn't be taken to mean everyone.
data Filter { student: Text? }
Filter is http.Query { null_is_none = false }

type Listing = register | conflicts | unsettled

fn Listing.has(self, entry: Entry) -> Bool {
  match self {
    :register => true
    :conflicts => entry.is_conflict()
    :unsettled => entry.is_unsettled()
  }
}

fn Listing.page(self, state: State, days: DateRange, paging: Paging) -> store.Page<RecordView> {
  (DateRange { from, to }, Paging { cursor, limit }) = (days, paging)
  match self {
    :register => state.register.all().from(from).through(to).page(cursor, limit, record_view)
    :conflicts => {
      rows = state.register.all_by(it => it.conflicts).from(from).through(to)
      rows.page(cursor, limit, record_view)
    }
    :unsettled => {
      rows = state.register.all_by(it => it.unsettled).from(from).through(to)
      rows.page(cursor, limit, record_view)
    }
  }
}

fn Listing.reply(
  self,
  request: Request,
  days: DateRange,
  filter: Filter,
  paging: Paging,
) -> RecordsView {
  strict.check_query(request, ["from", "to", "student", "cursor", "limit"])
  days.check()
  database.read(request, state => {
    asked = filter.student else {
      page = @page(state, days, paging)
      return RecordsView { records: page.items, next: page.next }
    }

    student = StudentId.of(spaces.trim(asked)) else return RecordsView { records: [], next: none }
    page = student_records.page(
      state,
      student,
      days.from,
      days.to,
      paging.cursor,
      paging.limit,
      entry => @has(entry),
    )
    RecordsView {
      records: page.items.map(((slot, entry)) => record_view(slot, entry)),
      next: page.next,
    }
  })
}

fn list_register(
  _: SignedIn<Text>,
  request: Request,
  days: DateRange,
  filter: Filter,
  paging: Paging,
) -> RecordsView {
  Listing.register.reply(request, days, filter, paging)
}

fn list_conflicts(
  _: SignedIn<Text>,
  request: Request,
  days: DateRange,
  filter: Filter,
  paging: Paging,
) -> RecordsView {
  Listing.conflicts.reply(request, days, filter, paging)
}

fn list_unsettled(
  _: SignedIn<Text>,
  request: Request,
  days: DateRange,
  filter: Filter,
  paging: Paging,
) -> RecordsView {
  Listing.unsettled.reply(request, days, filter, paging)
}
