// Staff, admins and the keys of district scripts.
import json
import tasks
import server/scenarios {
  TestClient, as_user, fill_in_path, move_clock, power_loss, served_routes, start,
}
import ./helpers {
  desks_rows, hire, log_in, new_script, newcomer, open_school, Person, teachers_rows, try_log_in,
  upload, with_server,
}

with scenarios

// Staff

test "staff can work until the admin removes them" {
  with_server(() => {
    admin = open_school()
    id = hire(admin, "ann")
    ann = log_in("ann")
    expect upload(ann, teachers_rows, desks_rows).status() == 200
    expect ann.post("/staff", `{"name":"bo","password":"bo password"}`).status() == 403

    expect admin.delete("/staff/{id}").status() == 204
    expect ann.get("/register").status() == 401
    expect admin.get("/register").int_at("records.size") == 5
    expect admin.get("/staff").int_at("staff.size") == 1
  })
}

test "the admin can't remove themselves" {
  with_server(() => {
    admin = log_in("admin")
    id = admin.get("/staff").text_at("staff.0.id")
    expect admin.delete("/staff/{id}").status() == 403
  })
}

test "a new password needs the old one, and ends the old sessions" {
  with_server(() => {
    admin = log_in("admin")
    change = `{"old_password":"admin password","new_password":"something longer"}`
    expect admin.post("/password", change.replace("admin", "wrong")).status() == 403
    renewed = as_user("admin").with_login(admin.post("/password", change))
    expect admin.get("/register").status() == 401
    expect renewed.get("/register").status() == 200
  })
}

// District scripts

test "a script uploads and downloads with a key, until it's revoked" {
  with_server(() => {
    admin = open_school()
    (script, id) = new_script(admin, "nightly")
    expect upload(script, teachers_rows, desks_rows).status() == 200
    expect script.get("/register.csv").body.lines().size == 6
    expect script.get("/conflicts").status() == 401
    expect admin.get("/keys").text_at("keys.0.label") == "nightly"

    expect admin.delete("/keys/{id}").status() == 204
    expect upload(script, teachers_rows, desks_rows).status() == 401
    expect script.get("/register.csv").status() == 401
  })
}

test "a key needs the admin's password, and outlasts a change of it" {
  with_server(() => {
    admin = open_school()
    expect admin.post("/keys", `{"label":"nightly","password":"a wrong guess"}`).status() == 403
    (script, _) = new_script(admin, "nightly")
    change = `{"old_password":"admin password","new_password":"something longer"}`
    expect admin.post("/password", change).status() == 200
    expect upload(script, teachers_rows, desks_rows).status() == 200
  })
}

// Replacing an admin

fn restart_with_admin(name: Str) {
  start(["ADMIN_NAME={name}", "ADMIN_PASSWORD={name} password"])
}

test "an admin who is added at a start removes the old one for good, and the keys still work" {
  with_server(() => {
    admin = open_school()
    (script, _) = new_script(admin, "nightly")
    restart_with_admin("second")
    second = log_in("second")
    staff = admin.get("/staff")
    (admin_id, second_id) = (staff.text_at("staff.0.id"), staff.text_at("staff.1.id"))
    expect admin.delete("/staff/{second_id}").status() == 403
    expect second.delete("/staff/{second_id}").status() == 403

    expect second.delete("/staff/{admin_id}").status() == 204
    expect admin.get("/register").status() == 401
    expect try_log_in("admin").status() == 401
    expect script.get("/register.csv").status() == 200

    restart_with_admin("admin")
    expect try_log_in("admin").status() == 401
    expect second.get("/staff").json_at("staff")
      == "[{json.object().put("id", second_id).put("name", "second").put("is_admin", true).finish()}]"
  })
}

fn removal_status(caller: Person, target: Person, target_is_earlier: Bool) -> Int {
  if caller.is_removed { return 401 }
  if not caller.is_admin { return 403 }
  if target.is_removed { return 404 }
  if target_is_earlier or not target.is_admin { 204 } else { 403 }
}

type Joiner = clerk | admin | admin_with_clock_set_back

// Three people join the first admin. One of the four tries to remove everyone, and then they all
// do.
test "an admin can remove just the clerks and the earlier admins" {
  set_time_limit(120s)
  joiners = [each(Joiner.all), each(Joiner.all), each(Joiner.all)]
  callers = [each(0..4), 0, 1, 2, 3]
  with_server(() => {
    var people: List<Person> = [newcomer("admin", true)], newest_admin = 0
    for joiner in joiners {
      name = "member{9 - people.size}"  // so that the names aren't in the order of joining
      if joiner is :clerk {
        _ = hire(people[0].client, name)
      } else {
        if joiner is :admin_with_clock_set_back { move_clock(-2h) }
        restart_with_admin(name)
        newest_admin = people.size
      }

      people.push(newcomer(name, joiner is not :clerk))
    }

    for by in callers {
      for at in 0..people.size {
        (caller, target) = (people[by], people[at])
        status = removal_status(caller, target, target_is_earlier: at < by)
        expect caller.client.delete("/staff/{target.id}").status() == status
        if status == 204 { people[at].is_removed = true }
      }
    }

    // The harms: the newest admin is shut out, or someone who was removed still gets in.
    expect people[newest_admin].client.get("/staff").status() == 200
    power_loss()
    start([])
    for person in people {
      status = if person.is_removed { 401 } else { 200 }
      expect person.client.get("/register").status() == status
      expect try_log_in(person.name).status() == status
    }
  })
}

test "every route refuses an admin who has been removed" {
  with_server(() => {
    admin = newcomer("admin", true)
    restart_with_admin("second")
    second = newcomer("second", true)
    expect second.client.delete("/staff/{admin.id}").status() == 204
    expect not served_routes().is_empty()
    for (method, pattern) in served_routes() {
      if pattern == "/login" or pattern == "/healthz" { continue }
      for path in fill_in_path(pattern, ["2027-01-07", second.id]) {
        expect admin.client.call(method, path, "").status() == 401
      }
    }
  })
}

fn staff_and_keys(admin: TestClient) -> Text { admin.get("/staff").body + admin.get("/keys").body }

// README.md says to check the staff and keys after a removal, so nothing may slip in later.
test "an admin who races with their removal adds nothing after it, and can't strike first" {
  with_server(() => {
    thief = newcomer("admin", true)
    restart_with_admin("second")
    second = newcomer("second", true)
    seen = simulate(only: [], () => tasks.map_index(4, i => match i {
      0 => {
        expect second.client.delete("/staff/{thief.id}").status() == 204
        staff_and_keys(second.client)
      }
      1 => thief.client.post("/staff", `{"name":"bo","password":"bo password"}`).body
      2 => thief.client.post("/keys", `{"label":"spare","password":"admin password"}`).body
      else => thief.client.delete("/staff/{second.id}").body
    }))

    expect staff_and_keys(second.client) == seen[0]
  })
}
