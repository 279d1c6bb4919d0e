// A school with a member, a district script and some disputed records, for scenes about rulings.
import server/scenarios { Reply, TestClient }
import ./helpers { first_period, hire, log_in, new_script, open_school, upload }

// Each row is for period 1, but for s4's second.
pub fn upload_disputes(client: TestClient) -> Reply {
  teachers =
    first_period(["s1,absent,", "s2,absent,", "s3,late,08:20", "s4,absent,", "s5,late,08:30"])
  desk = first_period(["s1,present,07:55", "s2,excused,", "s3,late,08:12", "s5,excused,"])
  upload(client, teachers + "s4,2027-01-07,2,absent,", desk)
}

pub data Office { admin: TestClient, ann: TestClient, ann_id: Text, script: TestClient }

pub fn office_with_disputes() -> Office {
  admin = open_school()
  ann_id = hire(admin, "ann")
  (script, _) = new_script(admin, "nightly")
  expect upload_disputes(script).body
    == `{"records":6,"conflicts":4,"lapsed":0,"lapsed_records":[]}`
  Office { admin, ann: log_in("ann"), ann_id, script }
}

pub const skipped = "Signed in, then skipped class"

// The class register catches up with one of s4's rulings, and the front desk has news of two
// others.
pub fn upload_news(client: TestClient) -> Reply {
  upload(client, "s4,2027-01-07,1,excused,", "s1,2027-01-07,1,excused,\ns4,2027-01-07,2,absent,")
}
