// Finds the secrets that make files disputed, and lists them.
part proofs/disputes

import json { Json }
import server/http { Request }
import server/verbs { Verbs }
import ./access { Insider, Worker }
import ./bundles
import ./consents { ConsentView }
import ./division { attaches, is_departing, is_disputed, is_secret }
import ./links { Links, Trail, Trails }
import ./paging { Page }
import ./state { database, State }
import ./tags { FileId, Name }

pub fn add_routes(edit router: http.Router<Text>) {
  router.with(division.whole_store, group => group.read("GET /disputes", list))
}

// Returns each secret that's in dispute, with the wanted files that directly require it, by id.
pub fn find(state: State) -> Map<FileId, List<FileId>> {
  claim if succeeds {
    every id: FileId { result.has(id) == is_dispute(state, id) }
  }

  claim if succeeds {
    every id, users in result { lists_users(users, state, id) }
  }

  claim if succeeds {
    result.is_empty() == every id: FileId { not is_disputed(state, id) }
  }

  outline = Outline(state)
  reached = links.follow(outline.departing, outline.requires)
  proof search_is_exact(state, outline, reached)
  proof secrets_match_disputed_files(state, outline, reached)
  var found = Map<FileId, List<FileId>>()
  for id in outline.secrets {
    if reached.has(id) { found[id] = wanted_users(state, id, outline, reached) }
  }

  found
}

fn wanted_users(state: State, id: FileId, outline: Outline, reached: Trails) -> List<FileId> {
  claim division.is_ascending(result)
  claim every user: FileId {
    result.has(user)
      == (attaches(state, user, id) and reached.has(user) and not outline.secrets.has(user))
  }

  users = division.files_requiring(state, id)
  users.filter(user => reached.has(user) and not outline.secrets.has(user))
}

// `requires` leaves out the secrets' attachments, so that a search stops at a secret.
data Outline { secrets: Set<FileId>, departing: List<FileId>, requires: Links }

fn Outline.new(state: State) -> Outline {
  claim if succeeds { result.describes(state) }

  sale = division.current_sale(state)
  var secrets = Set<FileId>(), departing = List<FileId>(), requires = Links()
  for row in state.files.all() {
    invariant every id: FileId {
      if state.files.row(id) is some(file) and not _rest.rows_left().has(id) {
        secrets.has(id) == is_secret(state, id)
          and departing.has(id) == is_departing(state, id)
          and if is_secret(state, id) {
            not requires.has(id)
          } else {
            requires.get(id) == file.tags.requires
          }
      } else {
        not secrets.has(id) and not departing.has(id) and not requires.has(id)
      }
    }

    (id, tags) = (row.key(), row.value().tags)
    if sale.takes(tags, state.settled_in.has(id)) { departing.push(id) }
    if sale.keeps_secret(tags) { secrets.add(id) } else { requires[id] = tags.requires }
  }

  Outline { secrets, departing, requires }
}

// A dispute's place in the list. A cursor is a place and not a position, so that settling the
// disputes on one page skips none on the next.
data Place { needed_by: Size, id: FileId }

fn Place.precedes(self, other: Place) -> Bool {
  @needed_by > other.needed_by or @needed_by == other.needed_by and @id < other.id
}

fn Place.cursor(self) -> Text { "{@needed_by}.{@id}" }

fn parse_cursor(cursor: Str) -> Place? {
  (count, id) = cursor.cut('.')
  Place { needed_by: try Size.of(try count.to_int()), id: try id }
}

data DisputeView is Json {
  id: FileId,
  name: Text,
  version: Int,
  owners: List<Name>,
  needed_by: Int,
  consents: List<ConsentView>,
}

fn view_of(state: State, place: Place) -> DisputeView {
  file = division.stored(state, place.id)
  DisputeView {
    id: place.id,
    name: file.name,
    version: file.version,
    owners: file.tags.owners,
    needed_by: place.needed_by,
    consents: consents.views_of(state, place.id, file.tags),
  }
}

fn list(insider: Insider, request: Request, query: paging.Wanted) -> Page<DisputeView> {
  database.read(request, state => page_for(access.reader(state, insider), state, query))
}

fn page_for(reader: Worker, state: State, query: paging.Wanted) -> Page<DisputeView> {
  claim if succeeds {
    every item in result.items { is_listed(reader, state, item.id) }
  }

  claim if succeeds and reader is :admin and query.from == "" {
    result.items.is_empty() == every id: FileId { not is_disputed(state, id) }
  }

  // As in the store's own lists, text that isn't a cursor gets the first page.
  places = places_after(parse_cursor(query.from), reader, state)
  items = places.first_items(query.limit).map(place => view_of(state, place))
  next: Text? = if places.size > query.limit { places[query.limit - 1].cursor() } else { none }
  Page { items, next }
}

fn places_after(last: Place?, reader: Worker, state: State) -> List<Place> {
  claim if succeeds {
    every place in result { is_listed(reader, state, place.id) }
  }

  claim if succeeds and last is none {
    every id: FileId {
      if is_listed(reader, state, id) {
        any place in result { place.id == id }
      }
    }
  }

  found = find(state)
  var places = List<Place>()
  for id, users in found {
    invariant every known: FileId {
      if last is none and is_listed(reader, state, known) and not _rest.has(known) {
        any listed in places { listed.id == known }
      }
    }

    place = Place { needed_by: users.size, id }
    if last is some(earlier) and not earlier.precedes(place) { continue }
    if state.files.read(id, file => reader.may_read(file.tags)) == true { places.push(place) }
  }

  places.sort_with((a, b) => a.precedes(b))
  places
}
