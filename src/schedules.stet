// The routes for bell schedules, which say when each period starts.
import error
import json { Json }
import time { Date }
import server/http { Request, Response, SignedIn }
import server/verbs { Verbs }
import ./clock { Minute }
import ./spaces
import ./state { database, PeriodName, Schedule }
import ./strict

pub fn add_routes(edit router: http.Router<Text>) {
  router.read("GET /schedules", list)
  router.write("PUT /schedules/:from", set)
  router.write("DELETE /schedules/:from", delete)
}

data Period is Json { name: PeriodName, start: Text }
type Periods = List<Period> where 1 <= it.size <= 100
data NewSchedule is Json { periods: Periods }
data ScheduleView is Json { from: Date, periods: List<Period> }
data SchedulesView is Json { schedules: List<ScheduleView> }

fn view(from: Date, schedule: Schedule) -> ScheduleView {
  periods = schedule.starts.map((name, start) => Period { name, start: clock.format(start) })
  ScheduleView { from, periods }
}

fn NewSchedule.to_schedule(self) -> Schedule {
  var starts = Map<PeriodName, Minute>()
  for period in @periods {
    // An export's cells are trimmed, so such a name could never be matched.
    error.check(period.name == spaces.trim(period.name), "a period's name has spaces around it")
    error.check(not starts.has(period.name), "two periods have the same name")
    starts[period.name] = clock.parse(period.start)
      else fail error.bad_request("a period's start has to be a 24-hour time, such as 08:05")
  }

  Schedule { starts }
}

fn list(_: SignedIn<Text>, request: Request) -> SchedulesView {
  strict.check_query(request, [])
  database.read(request, state => {
    SchedulesView { schedules: state.schedules.all().map(row => view(row.key(), row.value())) }
  })
}

// This and `delete` get 409 if they would move a recorded period.
fn set(caller: SignedIn<Text>, request: Request, from: Date, new: NewSchedule) -> Response {
  strict.check_query(request, [])
  schedule = new.to_schedule()
  database.write(request, caller, (state, _) => {
    state.change_schedule(from, schedule)
    http.json_of(200, view(from, schedule))
  })
}

fn delete(caller: SignedIn<Text>, request: Request, from: Date) -> Response {
  strict.check_query(request, [])
  strict.check_no_body(request)
  database.write(request, caller, (state, _) => {
    _ = error.found(state.schedules.get(from))
    state.change_schedule(from, none)
    http.empty(204)
  })
}
