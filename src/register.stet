// The register of names that tags may use, so that a misspelling can't put a file in the wrong
// class.
import error
import json { Json }
import server/http { Created, Reply, Request, Response }
import server/verbs { Verbs }
import ./access { Admin }
import ./state { database }
import ./tags { Name }

pub fn add_routes(edit router: http.Router<Text>) { router.write("POST /companies", add_company) }

data Named is Json { name: Name }

fn add_company(admin: Admin, request: Request, new: Named) -> Response {
  database.write(request, admin, (state, tx) => {
    if state.companies.has(new.name) { fail error.conflict("That name is taken.", code: "taken") }
    state.companies.insert(new.name, tx.now)
    Created(new).respond()
  })
}
