// A vault that meets a donor's requirements with the least revealing set of a family's papers.
// NOTES.md lists the rules that must always hold.

import cores
import settings
import system
import server/auth
import server/config
import server/http
import server/members
import server/private_rows
import server/saved_state
import ./access
import ./accounts
import ./families
import ./family
import ./labels
import ./papers
import ./privacy
import ./proposals
import ./role { Role }
import ./room
import ./scans
import ./shares
import ./state { database }

// A family's records are opened only by these, and each function of access.stet claims whom it
// lets in.
claim never uses private_rows.read_as except [
  access.open_as,
  access.open_share_as,
  state.State.rules,
]

// Each of these claims which scan it sends.
claim never uses scans.send_scan except [scans.download, shares.download]

// Nothing else can reach the scans' files. The store's maintenance deletes those that were removed.
claim never uses saved_state.Database.upload_folder except [
  scans.send_scan,
  scans.finish,
  saved_state.run_maintenance,
]

// A route writes through room.stet, so that room is left for her to say no. The exceptions are
// looking after accounts and lifting a mark, which may also use the store's reserve.
claim never uses saved_state.Database.write except [
  room.write_if_left,
  room.write_to_the_last,
  accounts.add,
  accounts.disable,
  accounts.reset_password,
  families.lift_mark,
]

// These make a mark or take access away, and may be large.
claim never uses room.write_to_the_last except [
  families.erase,
  families.hand_over,
  families.mark_private,
  papers.remove,
  proposals.withdraw,
]

// That keeps a corrected date from reopening a set to a donor from whom she has withdrawn.
claim never uses family.Family.correct_expiry except [papers.save_expiry]

// No other route may act on an admin's account.
claim never uses members.allowed_by_app except [accounts.disable]

fn add_routes(edit router: http.Router<Text>) {
  accounts.add_routes(edit router)
  families.add_routes(edit router)
  labels.add_routes(edit router)
  papers.add_routes(edit router)
  proposals.add_routes(edit router)
  scans.add_routes(edit router)
  shares.add_routes(edit router)
  router.health("/healthz", () => true)
}

fn sign_in(request: http.SignInRequest) -> auth.SignIn<Text> {
  members.identify_caller(request, database.members())
}

// HOSTS lists the names that the server answers to, and DATA is the folder for its data.
fn main() {
  system.private_file_modes()  // so that this machine's other users can't read what it saves
  host = settings.host("HOST") else "127.0.0.1"
  port = settings.port("PORT") else 8080

  http_config = http.Config {
    max_body: 65_536,
    staff_role: Role.caseworker.rank,
    logged_params: ["id"],  // The log shows each write's :id, so it mustn't be a secret.
  }

  // Check the settings first, since opening the data may upgrade it, and that can't be undone.
  http_config.validate(host)

  // A withdrawal is one change, however many sets it closes.
  with saved_state.Store = database.open(saved_state.Options { max_change_bytes: 320 << 20 }) {
    members.add_admin_from_env("ADMIN_NAME", "ADMIN_PASSWORD", database, Role.admin.rank)
    cores.each(config.core_count(port), _ => {
      http.serve(
        host,
        port,
        http_config,
        sign_in,
        http.coded_errors,
        add_routes,
        store: database.upkeep(),
      )
    })
  }
}
