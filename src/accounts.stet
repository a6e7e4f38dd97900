// Accounts. Nobody signs up by themselves: an administrator adds staff and the buyer's people.
import error
import json { Json }
import server/account
import server/http { Anyone, Created, NoLimit, Reply, Request, Response, SignedIn }
import server/members
import server/verbs { Verbs }
import ./access { Admin, Role }
import ./paging
import ./register
import ./state { database }
import ./tags { Name }

pub fn add_routes(edit router: http.Router<Text>) {
  router.write("POST /logout", log_out)
  router.read("GET /people", list_people)
  router.write("DELETE /people/:id", disable_person)

  // These hash a password, so they get a longer time limit.
  router.with(members.slow, group => {
    group.write("POST /login", log_in)
    group.write("POST /password", change_password)
    group.write("POST /people", add_person)
  })
}

// server/members limits the rate of this itself.
fn log_in(_: Anyone<NoLimit>, request: Request) -> Response {
  members.log_in_by_name(request, database)
}

fn log_out(caller: SignedIn<Text>, request: Request) -> Response {
  members.log_out(request, caller, database)
}

data NewPassword is Json { old_password: account.Password, password: account.Password }

fn change_password(caller: SignedIn<Text>, request: Request, form: NewPassword) -> Response {
  members.new_password(request, caller, form.old_password, form.password, database, (_, member) => {
    member.to_response()
  })
}

data NewPerson is Json { name: Text, password: Text, role: Role, company: Name? }
data Person is Json { id: Text, name: Text, role: Role, company: Name?, is_disabled: Bool }

fn add_person(admin: Admin, request: Request, new: NewPerson) -> Response {
  error.check(
    (new.role is :staff) == (new.company is not none),
    "Staff, and only they, have a company.",
  )
  password = members.hash_password(new.password, database)
  database.write(request, admin, (state, tx) => {
    id = members.add_account(edit tx, new.name, password, database).id
    members.set_role(edit tx, id, new.role.rank, members.as_staff(admin), database)
    if new.company is some(company) {
      register.check_company(state, company)
      state.employers.insert(id, company)
    }

    Created(Person { id, name: new.name, role: new.role, company: new.company, is_disabled: false })
      .respond()
  })
}

fn list_people(_: Admin, request: Request, wanted: paging.Wanted) -> paging.Page<Person> {
  page = database.members().list(wanted.from, wanted.limit)
  database.read(request, state => {
    items = page.items.map(member => Person {
      id: member.id,
      name: member.name,
      role: Role.all.first_where(role => role.rank == member.role)
        else panic("every rank has a role"),
      company: state.employers.get(member.id),
      is_disabled: member.disabled,
    })

    paging.Page { items, next: page.next }
  })
}

// The account stays, so that receipts and removals still say who made them.
fn disable_person(admin: Admin, request: Request, id: Str) -> Response {
  database.write(request, admin, (_, tx) => {
    // An administrator may disable any other, so one is always left.
    if id == tx.user_id {
      fail error.conflict("You can't disable yourself.", code: "is_you")
    }

    members.disable(edit tx, id, members.allowed_by_app(), database)
    http.empty(204)
  })
}
