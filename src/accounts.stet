// Staff accounts. Nobody can sign up: the first admin comes from the settings, and adds the rest.
import json { Json }
import server/account
import server/http { Anyone, Created, NoLimit, Reply, Request, Response }
import server/members
import server/verbs { Verbs }
import ./access { Admin, Role, Technician }
import ./state { database }

pub fn add_routes(edit router: http.Router<Text>) {
  router.write("POST /logout", log_out)
  router.read("GET /staff", list)
  router.write("DELETE /staff/:id", remove)

  // These hash a password, so they get a longer time limit.
  router.with(members.slow, group => {
    group.write("POST /login", log_in)
    group.write("POST /password", change_password)
    group.write("POST /staff", add)
  })
}

// server/members limits the rate of logins itself.
fn log_in(_: Anyone<NoLimit>, request: Request) -> Response {
  members.log_in_by_name(request, database)
}

fn log_out(caller: Technician, request: Request) -> Response {
  members.log_out(request, caller, database)
}

data PasswordChange is Json { password: account.Password, new_password: account.Password }

fn change_password(caller: Technician, request: Request, sent: PasswordChange) -> Response {
  members.new_password(request, caller, sent.password, sent.new_password, database, (_, member) => {
    member.to_response()
  })
}

data Colleague is Json { id: Text, name: Text, role: Role }
data Colleagues is Json { staff: List<Colleague> }

fn list(_: Admin) -> Colleagues {
  staff = database.members().list().items.map(member => {
    role = Role.all.first_where(role => role.rank == member.role) else panic("a rank has no role")
    Colleague { id: member.id, name: member.name, role }
  })

  Colleagues { staff }
}

// Another admin can only come from the settings, since one admin can't remove another.
type LowerRole = Role where it is not :admin, "must be technician or pharmacist"
data NewColleague is Json { name: Text, password: Text, role: LowerRole }

fn add(admin: Admin, request: Request, new: NewColleague) -> Response {
  password = members.hash_password(new.password, database)
  database.write(request, admin, (_, tx) => {
    member = members.add_account(edit tx, new.name, password, database)
    members.set_role(edit tx, member.id, new.role.rank, members.as_staff(admin), database)
    Created(Colleague { id: member.id, name: member.name, role: new.role }).respond()
  })
}

fn remove(admin: Admin, request: Request, id: Str) -> Response {
  database.write(request, admin, (_, tx) => {
    members.remove_account(edit tx, id, members.as_staff(admin), database)
    http.empty(204)
  })
}
