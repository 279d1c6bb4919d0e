// Queries and bodies that a route doesn't take.
import server/scenarios { Reply, TestClient, anonymous, fill_in_path, served_routes }
import ./helpers {
  about, first_period, form_of, hire, log_in, longer_day, merged_rows, open_school, records_in,
  rule, school_with, send_form, set_schedule, upload, usual_periods, with_server,
}

with scenarios

// The usual schedule is entered again on the 4th, so that one is free to be deleted.
fn school_with_a_ruling() -> TestClient {
  admin = open_school()
  expect set_schedule(admin, "2027-01-04", usual_periods).status() == 200
  expect upload(admin, first_period(["s1,absent,", "s2,absent,"]), "").status() == 200
  expect rule(admin, "s2", "1", "excused").status() == 200
  admin
}

// Sends a good upload, in which s3 is absent, to this address.
fn upload_to(client: TestClient, target: Str) -> Reply {
  send_form(client, form_of(first_period(["s3,absent,"]), ""), target)
}

test "a try at deleting one student or one period, or at a dry run, changes nothing" {
  with_server(() => {
    admin = school_with_a_ruling()
    expect admin.delete("/register/2027-01-07?student=s1").status() == 400
    expect admin.call("DELETE", "/register/2027-01-07", `{"student": "s1"}`).status() == 400
    expect admin.delete("/schedules/2027-01-04?period=2").status() == 400
    expect upload_to(admin, "/uploads?dry_run=1").status() == 400
    expect merged_rows(admin) == first_period(["s1,absent,,", "s2,excused,,"])
    expect admin.get("/schedules").int_at("schedules.size") == 2
  })
}

test "a misspelled or unknown filter is refused, and doesn't give everything" {
  with_server(() => {
    admin = school_with_a_ruling()
    for target in [
      "/register.csv?student=s1",
      "/register.csv?form=2027-01-08",
      "/register.csv?From=2027-01-08",
      "/register?studnet=s1",
      "/unsettled?date=2027-01-07",
    ] {
      expect admin.get(target).status() == 400
      expect anonymous().get(target).status() == 401
    }

    expect records_in(admin.get("/register?student=s1&from=2027-01-07&to=2027-01-07&limit=5"))
      == ["s1,2027-01-07,1,absent,,"]
    expect anonymous().get("/healthz?x=1").status() == 200
    expect admin.delete("/register/2027-01-07").status() == 204
  })
}

// Sends a request that the route would carry out, but for its query.
fn call_with_query(client: TestClient, method: Str, pattern: Str, query: Str) -> Reply {
  target = "{pattern.replace(":date", "2027-01-07").replace(":from", "2027-01-04")}?{query}"
  match (method, pattern) {
    ("POST", "/uploads") => upload_to(client, target)
    ("POST", "/rulings") => {
      client.post(target, about("s1", "1", 7).put("status", "late").put("reason", "Bus").finish())
    }
    ("POST", "/rulings/withdraw") => client.post(target, about("s2", "1", 7).finish())
    ("PUT", _) => client.put(target, "\{\"periods\":{longer_day}}")
    else => client.call(method, target, "")
  }
}

table names_taken_by(pattern: Str) -> Str {
  "/register.csv"                             => "from to"
  "/register" or "/conflicts" or "/unsettled" => "from to student cursor limit"
  else                                        => ""
}

// Every route but those for accounts, keys and health, including any that's added later.
fn attendance_routes() -> List<(Text, Text)> {
  others = ["/login", "/logout", "/password", "/staff", "/keys", "/healthz"]
  routes = served_routes().filter(((_, pattern)) => not others.any(it => pattern.starts_with(it)))
  expect routes.size >= 11
  routes
}

fn all_that_is_stored(admin: TestClient) -> Text {
  admin.get("/register").body + admin.get("/schedules").body
}

test "each route refuses every query name that it doesn't take, and changes nothing" {
  known = ["from=2027-01-07", "to=2027-01-07", "student=s1", "cursor=", "limit=5"]
  odd = ["date=2027-01-07", "x", "x=", "=1", "From=2027-01-07", "to+=", "to[]=", "%ff=1", "%=1"]
  with_server(() => {
    admin = school_with_a_ruling()
    before = all_that_is_stored(admin)
    for (method, pattern) in attendance_routes() {
      taken = known.filter(pair => names_taken_by(pattern).words().has(pair.cut('=').0)).join("&")
      for pair in known[..] + odd[..] {
        if taken.split('&').has(pair) { continue }
        for query in ["{pair}", "{taken}&{pair}", "{pair}&{taken}"] {
          expect call_with_query(admin, method, pattern, query).status() == 400
        }
      }

      expect call_with_query(anonymous(), method, pattern, "x=1").status() == 401
      expect all_that_is_stored(admin) == before
    }
  })
}

test "each route is carried out with the query names that it takes, however they're spelled" {
  with_server(() => {
    admin = school_with_a_ruling()
    (method, pattern) = each(attendance_routes())
    query = ["%66rom=2027-01-07", "to=2027-01-07", "student=s1", "cursor", "limit=5"].first_items(
      names_taken_by(pattern).words().count()
    )
    expect call_with_query(admin, method, pattern, "&{query.join("&")}").status() is 200 | 204
  })
}

test "each delete refuses any body, and changes nothing" {
  with_server(() => {
    admin = school_with_a_ruling()
    before = all_that_is_stored(admin)
    for (method, pattern) in attendance_routes() {
      if method != "DELETE" { continue }
      for path in fill_in_path(pattern, ["2027-01-04", "2027-01-07"]) {
        for body in ["\{}", "null", " ", "student=s1"] {
          expect admin.call(method, path, body).status() == 400
          expect admin.call(method, path, body, :form).status() == 400
          expect anonymous().call(method, path, body).status() == 401
        }
      }
    }

    expect all_that_is_stored(admin) == before
  })
}

test "a delete's caller, path and size are refused before its query or its body" {
  with_server(() => {
    admin = school_with(["s1,absent,"])
    _ = hire(admin, "ann")
    expect log_in("ann").delete("/register/2027-01-07?x=1").status() == 403
    expect admin.delete("/register/monday?x=1").status() == 404
    expect admin.call("DELETE", "/register/2027-01-07", "x".repeat(65_537)).status() == 413
    expect merged_rows(admin) == first_period(["s1,absent,,"])
    expect admin.with_header("content-length", "0").delete("/register/2027-01-07").status() == 204
  })
}
