// Keeps the last of the store's memory and disk for the changes by which she says no.
//
// The store stops adding data at three quarters of the memory limit, or when the disk is full,
// apart from a small reserve. But it lets any small change by staff use that, and nearly all
// changes here are by staff.
import error
import io
import serving
import settings
import unix { FileInfo }
import server/http { Request, Response, Staff }
import server/saved_state
import ./state { database, State }

// Past three quarters of the memory limit, the store refuses a large change and the runtime stops
// one, even if it's hers. So additions stop 8 MiB sooner, which is over what the largest mark
// takes.
const kept_memory_pages = (8 << 20) / 4_096

// Additions leave this much of the disk free, and this much of the store's reserve of 1.25 MiB.
const kept_disk_bytes = 1 << 20

// A mark rewrites her family's record, which is under 400 KB at its largest.
const needed_to_say_no = 512 << 10

// Why nothing may be added now, or none if it may.
pub fn shortage_for_adding() -> error.Error? {
  if serving.lasts_past(75, kept_memory_pages) { return ran_out("memory") }
  if is_free(kept_disk_bytes) and disk_has(kept_disk_bytes) { none } else { ran_out("full") }
}

// Why no paper may go to a donor now, or none if one may. She has to be able to stop it.
pub fn shortage_for_sending() -> error.Error? {
  if disk_has(needed_to_say_no) { none } else { ran_out("full") }
}

fn ran_out(code: error.Sentence) -> error.Error {
  error.new(507, "there's no room to save it", code)
}

// Like `database.write`, but doesn't use the reserve. It fails inside the change, so that a repeat
// of a request that was saved still gets its reply.
pub inline fn write_if_left(
  request: Request,
  caller: Staff<Text>,
  change: saved_state.Edit<State, Response>,
) -> Response {
  shortage = shortage_for_adding()
  database.write(request, caller, (state, tx) => {
    if shortage is some(no_room) { fail no_room }
    change(edit state, edit tx)
  })
}

// Like `database.write`, for a change that may use the reserve. If a large one is the first to meet
// a full disk, the store refuses it, and only then opens its reserve.
pub inline fn write_to_the_last(
  request: Request,
  caller: Staff<Text>,
  change: saved_state.Edit<State, Response>,
) -> Response {
  database.write(request, caller, change) catch e {
    if not (e.cause is :full and e.had_no_effect()) { fail e }
    database.write(request, caller, change)
  }
}

fn data_folder() -> Path {
  (settings.path("DATA") catch _ { panic("the store was opened by this setting") }) else "data"
}

// Whether the store could write this many bytes. It has no call that says what's left of its
// reserve, so this looks at that file. The reserve is only filled again by the next write.
fn disk_has(bytes: Size) -> Bool {
  folder = data_folder()
  if io.stat("{folder}/state.room") is some(reserve) and reserve.size >= bytes { return true }
  if not is_free(bytes) { return false }

  // The free space may not be ours, as under a quota.
  trial: Path = "{folder}/trial"
  io.save(trial, List.filled(bytes, u8(0)), durable: false) catch e {
    if e.reason is :full { return false }
    fail e
  }

  io.remove(trial, durable: false)
  true
}

// This is also true if the file system doesn't say.
fn is_free(bytes: Size) -> Bool {
  not (FileInfo.disk_space(data_folder()) is :ok(space)
    and space.total > 0
    and space.available < bytes)
}
