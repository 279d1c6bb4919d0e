// The route that takes both systems' exports.
import error
import json { Json }
import multipart
import server/http { Request, Response, SignedIn }
import server/verbs { Verbs }
import ./entry { Source }
import ./export_file { max_problems, Problem }
import ./keys
import ./state { database, State }
import ./strict
import ./upload
import ./views { record_view, RecordView }

// An upload can change 100,000 records at once, each with its ruling.
const upload_limits = http.Options {
  max_body: 20 << 20,
  memory: 768 << 20,
  cpu: 20s,
  time_limit: 120s,
}

pub fn add_routes(edit router: http.Router<Text>) {
  router.with(keys.open_to_scripts, scripts => {
    scripts.with(upload_limits, group => group.write("POST /uploads", receive))
  })
}

data BadRowsView is Json { error: Text, message: Text, problems: List<Problem> }

fn refuse(problems: [Problem]) -> Response {
  refusal = BadRowsView {
    error: "bad_rows",
    message: "Nothing was saved. Mend these lines, and upload both files again.",
    problems: problems.first_items(max_problems),
  }

  http.json(422, json.encode(refusal))
}

fn read_export(form: multipart.Form, source: Source) -> export_file.Contents {
  file = form.file(source.name)
    else fail error.bad_request("the form needs the files class_register and front_desk")
  is_also_text = not form.fields.get_all(source.name).is_empty()
  error.check(not is_also_text, "an export has to be sent as a file, and not as a text field")
  export_file.read(source, file.content)
}

const max_lapsed_records = 100

data UploadView is Json {
  records: Int,
  conflicts: Int,
  lapsed: Int,
  lapsed_records: List<RecordView>,
}

fn upload_view(state: State, summary: upload.Summary, is_for_staff: Bool) -> UploadView {
  claim result.lapsed == summary.lapsed.size
  claim result.lapsed_records.size == min(summary.lapsed.size, 100)
  claim every at, record in result.lapsed_records {
    (date, student, period) = summary.lapsed[at]
    record.date == date and record.student == student and record.period == period
  }

  // The harm: a reason that reaches someone who isn't staff.
  claim is_for_staff or every record in result.lapsed_records { record.ruling?.reason is none }

  upload.Summary { records, conflicts, lapsed } = summary
  lapsed_records = lapsed.first_items(max_lapsed_records).map(slot => {
    entry = state.register.get(slot) else panic("an upload removes no record")
    record = record_view(slot, entry)
    if is_for_staff { record } else { record.without_reason() }
  })

  UploadView { records, conflicts, lapsed: lapsed.size, lapsed_records }
}

fn receive(caller: SignedIn<Text>, request: Request, form: multipart.Form) -> Response {
  strict.check_query(request, [])
  contents = request.compute(() => {
    // A third file would be silently left out of the register.
    error.check(form.files.size <= 2, "the form can have only two files")
    register = read_export(form, :class_register)
    desk = read_export(form, :front_desk)
    Frozen.of(export_file.Contents {
      rows: register.rows + desk.rows,
      problems: register.problems + desk.problems,
    })
  })

  if not contents.problems.is_empty() { return refuse(contents.problems) }
  database.write(request, caller, (state, tx) => {
    summary = upload.apply(edit state, contents.rows) catch refused {
      return refuse(refused.problems)
    }

    // A key may upload, but it isn't a member, and only members may see a ruling's reason.
    is_for_staff = tx.members.get(tx.user_id) is not none
    http.json_of(200, upload_view(state, summary, is_for_staff))
  })
}
