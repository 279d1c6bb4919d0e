// Staff accounts. Nobody can sign themselves up, since the data is about children. Admins come from
// the server's settings, and add the others.
import json { Json }
import server/account
import server/http { Anyone, Created, NoLimit, Reply, Request, Response, SignedIn }
import server/members
import server/verbs { Verbs }
import ./state { admin_role, database }

// The library calls its higher roles "staff". Here all members are staff, and those roles are the
// admins'.
pub type Admin = http.Staff<Text>

pub fn add_routes(edit router: http.Router<Text>) {
  router.write("POST /logout", log_out)
  router.read("GET /staff", list_staff)
  router.write("DELETE /staff/:id", remove_staff)

  // These hash a password, so they get a longer time limit.
  router.with(members.slow, group => {
    group.write("POST /login", log_in)
    group.write("POST /password", change_password)
    group.write("POST /staff", add_staff)
  })
}

// server/members limits the rate of this itself.
fn log_in(_: Anyone<NoLimit>, request: Request) -> Response {
  members.log_in_by_name(request, database)
}

fn log_out(caller: SignedIn<Text>, request: Request) -> Response {
  members.log_out(request, caller, database)
}

data PasswordChange is Json { old_password: account.Password, new_password: account.Password }

fn change_password(caller: SignedIn<Text>, request: Request, change: PasswordChange) -> Response {
  PasswordChange { old_password, new_password } = change
  members.new_password(request, caller, old_password, new_password, database, (_, member) => {
    member.to_response()
  })
}

data NewStaff is Json { name: Text, password: Text }
data StaffView is Json { id: Text, name: Text, is_admin: Bool }
data StaffList is Json { staff: List<StaffView> }

fn view(member: members.Member) -> StaffView {
  StaffView { id: member.id, name: member.name, is_admin: member.role >= admin_role }
}

fn list_staff(_: Admin) -> StaffList {
  StaffList { staff: database.members().list().items.map(member => view(member)) }
}

fn add_staff(admin: Admin, request: Request, new: NewStaff) -> Response {
  hash = members.hash_password(new.password, database)
  database.write(request, admin, (_, tx) => {
    Created(view(members.add_account(edit tx, new.name, hash, database).to_member())).respond()
  })
}

// Each new admin outranks everyone so far. So they can remove the earlier admins, and a thief can't
// shut out their replacement.
pub fn next_admin_role(staff: [members.Member]) -> Int {
  claim result >= admin_role and every member in staff { member.role < result }

  var role = admin_role
  for member in staff { role = max(role, member.role + 1) }

  role
}

// Earlier releases gave every admin the same role, so only the order of `staff` tells those apart.
// That order comes from the clock, which is why it isn't used for the rest.
fn is_earlier_peer(staff: [members.Member], id: Str, admin: Admin) -> Bool {
  peers = staff.filter(member => member.role == admin.role)
  peers.find_where(peer => peer.id == id) is some(at)
    and peers[at + 1..].any(peer => peer.id == admin.id)
}

fn remove_staff(admin: Admin, request: Request, id: Str) -> Response {
  database.write(request, admin, (_, tx) => {
    permission = if is_earlier_peer(tx.members.list().items, id, admin) {
      members.allowed_by_app()
    } else {
      members.as_staff(admin)
    }

    members.remove_account(edit tx, id, permission, database)
    http.empty(204)
  })
}
