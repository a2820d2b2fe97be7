// Keeps the last of the store's memory and disk for the changes by which she says no.
//
// The store stops adding data at three quarters of the memory limit, or when the disk is full,
// apart from a small reserve. But it lets any small change by staff use that, and nearly all
// changes here are by staff.
import error
import io
import serving
import settings
import unix { FileInfo }
import server/http { Request, Response, Staff }
import server/saved_state
import ./state { database, State }

// Past three quarters of the memory limit, the store refuses a large change and the runtime stops
// one, even if it's hers. So additions stop 8 MiB sooner, which is over what the largest mark
// takes.
const kept_memory_pages = (8 << 20) / 4_096

// Additions stop when the file system reports less free space than this.
const min_free_disk_bytes = 1 << 20

// They also stop when the store couldn't write this much, even with its reserve of 1.25 MiB. That
// catches a disk quota, which the free space doesn't show.
const min_writable_bytes = 1 << 20

// A mark rewrites her family's record, which is under 400 KB at its largest.
const needed_to_say_no = 512 << 10

// Why nothing may be added now, or none if it may.
pub fn shortage_for_adding() -> error.Error? {
  if serving.lasts_past(75, kept_memory_pages) { return ran_out("memory") }
  if reports_less_free_than(min_free_disk_bytes) { return ran_out("full") }
  if store_can_write(min_writable_bytes) { none } else { ran_out("full") }
}

// Why no paper may go to a donor now, or none if one may. She has to be able to stop it.
pub fn shortage_for_sending() -> error.Error? {
  if store_can_write(needed_to_say_no) { none } else { ran_out("full") }
}

fn ran_out(code: error.Sentence) -> error.Error {
  error.new(507, "there's no room to save it", code)
}

// Like `database.write`, but doesn't use the reserve. It fails inside the change, so that a repeat
// of a request that was saved still gets its reply.
pub inline fn write_if_left(
  request: Request,
  caller: Staff<Text>,
  change: saved_state.Edit<State, Response>,
) -> Response {
  shortage = shortage_for_adding()
  database.write(request, caller, (state, tx) => {
    if shortage is some(no_room) { fail no_room }
    change(edit state, edit tx)
  })
}

// Like `database.write`, for a change that may use the reserve. If a large one is the first to meet
// a full disk, the store refuses it, and only then opens its reserve.
//
// A mark and a "no" add to what's stored, so they also call `tx.allow_when_full`, as the store asks
// of an addition that has to work. A removal, an erasure and a handover add nothing, and the store
// lets them through unasked.
pub inline fn write_to_the_last(
  request: Request,
  caller: Staff<Text>,
  change: saved_state.Edit<State, Response>,
) -> Response {
  database.write(request, caller, change) catch e {
    if not (e.cause is :full and e.had_no_effect()) { fail e }
    database.write(request, caller, change)
  }
}

fn data_folder() -> Path {
  (settings.path("DATA") catch _ { panic("the store was opened by this setting") }) else "data"
}

// The store may use its reserve or the free space. It has no call that says what's left of the
// reserve, so this looks at that file, which is only filled again by the next write.
fn store_can_write(bytes: Size) -> Bool {
  folder = data_folder()
  if io.stat("{folder}/state.room") is some(reserve) and reserve.size >= bytes { return true }
  if reports_less_free_than(bytes) { return false }

  // The free space may not be ours, as under a quota.
  trial: Path = "{folder}/trial"
  io.save(trial, List.filled(bytes, u8(0)), durable: false) catch e {
    if e.reason is :full { return false }
    fail e
  }

  io.remove(trial, durable: false)
  true
}

// This is false if the file system doesn't say.
fn reports_less_free_than(bytes: Size) -> Bool {
  FileInfo.disk_space(data_folder()) is :ok(space) and space.total > 0 and space.available < bytes
}
