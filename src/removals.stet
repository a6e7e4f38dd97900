// The routes that remove the files that the buyer has taken over.
import format
import json { Json }
import server/http { Request, Response }
import server/verbs { Verbs }
import ./access { Admin, Party }
import ./clearance { Progress }
import ./paging { Page, Wanted }
import ./state { database, Removal }
import ./tags { FileId }

// Other writers wait for a removal, so a large one takes several requests.
const batch_size = 1_000

pub fn add_routes(edit router: http.Router<Text>) {
  router.read("GET /removals/pending", list_pending)
  router.write("POST /removals", remove_ready)
  router.read("GET /removals", list_done)
}

data Pending is Json { id: FileId, name: Text, progress: Progress }

fn list_pending(_: Admin, request: Request, wanted: Wanted) -> Page<Pending> {
  database.read(request, state => {
    moving = clearance.progress_of_moving(state)
    paging.page_of(state.files.all().page(wanted.from, wanted.limit, (id, file) => {
      Pending { id, name: file.name, progress: try moving.get(id) }
    }))
  })
}

fn remove_ready(admin: Admin, request: Request) -> Response {
  database.write(request, admin, (state, tx) => {
    http.json_of(200, clearance.remove_ready(edit state, tx, batch_size))
  })
}

data Removed is Json { id: FileId, removal: format.Flat<Removal> }

fn list_done(_: Party, request: Request, wanted: Wanted) -> Page<Removed> {
  database.read(request, state => {
    paging.page_of(state.removals.all().page(wanted.from, wanted.limit, (id, removal) => {
      Removed { id, removal: format.Flat { value: removal } }
    }))
  })
}
