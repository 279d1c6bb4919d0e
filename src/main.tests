// These scenes find the server's routes by themselves, so they cover any that's added. The scenes
// on each subject are in scenes/.
import json
import server/access_test { Customer }
import server/request_search
import server/scenarios { anonymous, as_user }
import server/two_worlds
import ./scenes/helpers {
  desks_rows, hire, log_in, new_script, open_school, rule, set_schedule, teachers_rows, upload,
  usual_periods, with_server, withdraw,
}
import ./scenes/office { Office, office_with_disputes, skipped, upload_news }

with scenarios

// Everyone works for the same school, so the two customers that the tests ask for share everything.
fn set_up_customer(name: Str) -> Customer {
  admin = open_school()
  _ = hire(admin, name)
  spare_id = hire(admin, "{name}-spare")
  clerk = log_in(name)
  (script, _) = new_script(admin, "{name}-script")
  (revoked, revoked_id) = new_script(admin, "{name}-revoked")
  expect upload(clerk, "{name},2027-01-07,1,absent,", "{name},2027-01-07,1,excused,").status()
    == 200
  expect upload(clerk, "{name},2027-01-07,2,absent,", "{name},2027-01-07,2,present,").status()
    == 200
  expect rule(clerk, name, "1 2", "late 09:10", "A note about {name}").status() == 200
  expect withdraw(clerk, name, "1 2").status() == 204
  for said in ["excused", "present"] {
    expect rule(clerk, name, "1", said, "A note about {name}").status() == 200
  }

  expect rule(clerk, name, "2", "absent", "A note about {name}").status() == 200
  expect withdraw(clerk, name, "2").status() == 204

  // The records fall under this schedule, which leaves the first one free to be deleted.
  expect set_schedule(admin, "2027-01-07", usual_periods).status() == 200
  change = json.object()
    .put("old_password", "{name}-spare password")
    .put("new_password", "something longer")
  spare =
    as_user("{name}-spare").with_login(log_in("{name}-spare").post("/password", change.finish()))
  expect admin.delete("/staff/{spare_id}").status() == 204
  expect admin.delete("/keys/{revoked_id}").status() == 204
  Customer {
    people: [admin, clerk, script],
    refused: [
      (clerk, "/staff/*"),
      (clerk, "/keys/*"),
      (clerk, "DELETE /register/*"),
      (script, "/* except /uploads /register.csv /login /healthz"),
      (spare, "/* except /login /healthz"),
      (revoked, "/* except /login /healthz"),
    ],
  }
}

test "each route refuses those who may not use it" {
  set_time_limit(5m)
  access_test.run(with_server, set_up_customer, [:shared("/*")])
}

test "an outsider can't tell what was uploaded, or whether anything was" {
  two_worlds.run(with_server, worlds => {
    admin = open_school()
    id = hire(admin, "ann")
    former_clerk = log_in("ann")
    (former_script, key_id) = new_script(admin, "nightly")
    expect admin.delete("/staff/{id}").status() == 204
    expect admin.delete("/keys/{key_id}").status() == 204
    outsiders = [anonymous(), former_clerk, former_script]
    _ = worlds.secretly(
      owner: admin,
      outsiders: outsiders,
      () => upload(admin, teachers_rows, desks_rows),
    )
    for outsider in outsiders { expect rule(outsider, "s1", "1", "absent").status() == 401 }
  })
}

test "a script with a live key can't tell what a ruling's reason is" {
  two_worlds.run(with_server, worlds => {
    Office { ann, script, .. } = office_with_disputes()
    _ = worlds.secretly_either(
      owner: ann,
      outsiders: [script, anonymous()],
      () => rule(ann, "s1", "1", "absent", skipped),
      () => rule(ann, "s1", "1", "absent", "Sent home"),
    )
    for outsider in [script, anonymous()] {
      expect rule(outsider, "s1", "1", "absent").status() == 401
      expect outsider.delete("/schedules/2027-01-01").status() == 401
    }

    expect upload_news(script).int_at("lapsed") == 1
  })
}

test "no sequence of requests breaks a rule or gets a 500" (seed: request_search.Seed) {
  request_search.run(with_server, seed, set_up_customer)
}
