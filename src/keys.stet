// API keys for district scripts. A key belongs to the school and not to the admin who made it, so a
// nightly upload doesn't stop when someone changes their password or leaves.
import json { Json }
import server/account
import server/api_keys
import server/http { Request, Response }
import server/members
import server/verbs { Verbs }
import ./accounts { Admin }
import ./state { database }

const team = "district"

// A key works only on the routes under these options. Staff can use those too.
pub const open_to_scripts = http.Options { caller_kinds: ["_", "team_key"] }

pub fn add_routes(edit router: http.Router<Text>) {
  router.with(members.slow, group => group.write("POST /keys", create))
  router.read("GET /keys", list)
  router.write("DELETE /keys/:id", revoke)
}

data NewKey is Json { label: Text, password: account.Password }
data KeyList is Json { keys: List<api_keys.Key> }

// This needs the password, so that a stolen session can't make a key that outlasts it. The library
// adds the key itself to the response, which is the only time that it's shown.
fn create(admin: Admin, request: Request, new: NewKey) -> Response {
  api_keys.create(
    request,
    http.caller_of_staff(admin),
    new.password,
    new.label,
    database,
    password_grace: 0s,
    (_, _, key) => http.json_of(201, key),
    rights: :team(team),
  )
}

fn list(_: Admin) -> KeyList {
  KeyList { keys: api_keys.list(database.members(), :team(team)) }
}

fn revoke(admin: Admin, request: Request, id: Str) -> Response {
  database.write(request, admin, (_, tx) => {
    api_keys.revoke(edit tx, :team(team), id)
    http.empty(204)
  })
}
