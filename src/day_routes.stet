// The route that deletes a day's records.
import error
import time { Date }
import server/http { Request, Response }
import server/verbs { Verbs }
import ./accounts { Admin }
import ./state { database }
import ./strict

// A day can have 100,000 records, each with its ruling.
const delete_limits = http.Options { memory: 768 << 20, cpu: 20s }

pub fn add_routes(edit router: http.Router<Text>) {
  router.with(delete_limits, group => group.write("DELETE /register/:date", delete_day))
}

// An upload never removes a record, so this is the way to undo a wrong student, date or schedule.
fn delete_day(admin: Admin, request: Request, date: Date) -> Response {
  strict.check_query(request, [])
  strict.check_no_body(request)
  database.write(request, admin, (state, _) => {
    if state.register.remove_range(:under(date)).is_empty() { fail error.not_found() }
    http.empty(204)
  })
}
