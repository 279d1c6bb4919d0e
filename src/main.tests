// These tests run the real server on a simulated network, disk and clock.
import server/scenarios { Reply, TestClient, anonymous, as_user, kill, start }

with scenarios

fn with_server(scene: fn()) {
  scenarios.run(main, settings: ["ADMIN_NAME=admin", "ADMIN_PASSWORD=admin password"], scene)
}

fn log_in(name: Str) -> TestClient {
  as_user(name)
    .with_login(anonymous().post("/login", "name={name}&password={name}+password", :form))
}

// Schedules

const usual_periods = `[{"name":"1","start":"08:00"},{"name":"2","start":"09:00"}]`

fn set_schedule(client: TestClient, from: Str, periods: Str) -> Reply {
  client.put("/schedules/{from}", "\{\"periods\":{periods}}")
}

test "a schedule survives a crash" {
  with_server(() => {
    admin = log_in("admin")
    expect set_schedule(admin, "2027-01-01", usual_periods).status() == 200
    kill()
    start([])
    listed = admin.get("/schedules")
    expect listed.text_at("schedules.0.from") == "2027-01-01"
    expect listed.json_at("schedules.0.periods") == usual_periods
    expect anonymous().get("/schedules").status() == 401
  })
}

test "a schedule that makes no sense is refused" {
  with_server(() => {
    admin = log_in("admin")
    for periods in [
      `[]`,
      `[{"name":"","start":"08:00"}]`,
      `[{"name":"1 ","start":"08:00"}]`,
      `[{"name":"1","start":"25:00"}]`,
      `[{"name":"1","start":"08:00"},{"name":"1","start":"09:00"}]`,
    ] {
      expect set_schedule(admin, "2027-01-01", periods).status() == 400
    }

    expect admin.get("/schedules").int_at("schedules.size") == 0
  })
}
