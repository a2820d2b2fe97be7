// The routes for a family's record.
import json { Json }
import server/http { Created, Reply, Request, Response, Staff }
import server/private_rows { Private }
import server/verbs { Verbs }
import ./family { Family }
import ./paper { Title }
import ./state { database }

pub fn add_routes(edit router: http.Router<Text>) { router.write("POST /families", create) }

data NewFamily is Json { name: Title }
data FamilySummary is Json { id: Text, name: Text, caseworker: Text }

fn create(caller: Staff<Text>, request: Request, new: NewFamily) -> Response {
  database.write(request, caller, (state, tx) => {
    id = tx.new_id()
    state.families.insert(id, Private(id, Family { name: new.name, caseworker: tx.user_id }))
    Created(FamilySummary { id, name: new.name, caseworker: tx.user_id }).respond()
  })
}
