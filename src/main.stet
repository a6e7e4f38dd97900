// A file store that divides its documents when a subsidiary leaves the group, and hands them over
// to the buyer. NOTES.md lists the rules that must always hold.

import cores
import settings
import system
import server/attachments
import server/auth
import server/config
import server/http
import server/members
import server/saved_state
import ./access { Role }
import ./accounts
import ./consents
import ./disputes
import ./documents
import ./manifests
import ./privacy
import ./register
import ./removals
import ./sale
import ./settlements
import ./state { database, max_files }
import ./upgrade

// These are for each person who uploads. One may fill the store and still replace its files.
const quotas = attachments.Options {
  max_bytes_per_owner: 1 << 40,
  max_files_per_owner: 2 * max_files,
}

// A settlement is one change, and may rewrite every file. The store's own limits bound its size.
const store_options = saved_state.Options { files: quotas, max_change_bytes: system.no_limit }

fn add_routes(edit router: http.Router<Text>) {
  accounts.add_routes(edit router)
  register.add_routes(edit router)
  documents.add_routes(edit router)
  sale.add_routes(edit router)
  disputes.add_routes(edit router)
  consents.add_routes(edit router)
  settlements.add_routes(edit router)
  manifests.add_routes(edit router)
  removals.add_routes(edit router)
  router.health("/healthz", () => true)
}

fn sign_in(request: http.SignInRequest) -> auth.SignIn<Text> {
  members.identify_caller(request, database.members())
}

fn main() {
  system.private_file_modes()  // so that this machine's other users can't read what it saves
  host = settings.host("HOST") else "127.0.0.1"
  port = settings.port("PORT") else 8080
  http_config = http.Config {
    max_body: 65_536,
    max_header_bytes: 65_536,  // An upload's tags are in its query.
    staff_role: Role.admin.rank,
    logged_params: ["id"],
  }

  // Check the settings first, since opening the data may upgrade it, and that can't be undone.
  http_config.validate(host)
  with saved_state.Store = database.open(store_options) {
    upgrade.run()
    members.add_admin_from_env("ADMIN_NAME", "ADMIN_PASSWORD", database, role: Role.admin.rank)
    cores.each(config.core_count(port), _ => {
      http.serve(
        host,
        port,
        http_config,
        sign_in,
        http.coded_errors,
        add_routes,
        store: database.upkeep(),
      )
    })
  }
}
