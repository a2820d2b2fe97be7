// The routes for the fund's list of labels.
import error
import json { Json }
import server/http { Request, Response, Staff }
import server/verbs { Verbs }
import ./accounts
import ./level { Level }
import ./paper { Detail }
import ./role { Role }
import ./room
import ./state { database }

const max_labels = 500

pub fn add_routes(edit router: http.Router<Text>) {
  router.read("GET /labels", show)
  router.write("PUT /labels", replace_all)
}

data Listing is Json { labels: Map<Detail, Level> }

fn show(_: Staff<Text>, request: Request) -> Listing {
  database.read(request, state => Listing { labels: state.labels.all().to_map() })
}

fn replace_all(caller: Staff<Text>, request: Request, body: http.Later<Listing>) -> Response {
  accounts.require_admin(caller)
  labels = body.read().labels
  if labels.size > max_labels {
    fail error.bad_request("the list can have at most 500 labels")
  }

  room.write_if_left(request, caller, (state, tx) => {
    // `State.rules` asks about the user that the change is made for.
    if tx.role < Role.admin.rank { fail error.forbidden() }
    state.labels.clear()
    for label, level in labels { state.labels.put(label, level) }
    http.empty(204)
  })
}
