// Keeps the last of the store's memory for the changes by which she says no.
//
// The store stops adding data at three quarters of the memory limit, apart from a small reserve.
// But it lets any small change by staff use that, and nearly all changes here are by staff.
import error
import serving
import server/http { Request, Response, Staff }
import server/saved_state
import ./state { database, State }

fn is_left() -> Bool { not serving.lasts_past(75, 0) }

fn ran_out() -> error.Error { error.new(507, "there's no room to save it", code: "memory") }

// Like `database.write`, but doesn't use the reserve. It fails inside the change, so that a repeat
// of a request that was saved still gets its reply.
pub inline fn write_if_left(
  request: Request,
  caller: Staff<Text>,
  change: saved_state.Edit<State, Response>,
) -> Response {
  has_room = is_left()
  database.write(request, caller, (state, tx) => {
    if not has_room { fail ran_out() }
    change(edit state, edit tx)
  })
}
