// The routes for a paper's file, and the one way in which a scan is sent.
import error
import server/attachments
import server/http { Request, Response, Staff }
import server/private_rows { Private }
import server/saved_state { Tx }
import server/verbs { Verbs }
import ./access
import ./family { Family, Scan }
import ./room
import ./scan_file { ScanFile }
import ./state { database, State }

const max_scan_bytes = 16 << 20

pub fn add_routes(edit router: http.Router<Text>) {
  router.stream("GET /families/:id/papers/:paper_id/file", download)
  router.with(http.Options { max_body: max_scan_bytes }, group => {
    group.write("PUT /families/:id/papers/:paper_id/file", upload)
  })
}

// `has_key` says that the request has an idempotency key, so it may be a repeat.
data Upload { family_id: Text, paper_id: Text, has_key: Bool }

// An upload takes two changes, since `attachments.receive` would put a picture on the disk with its
// notes, and `create_many` doesn't look at an idempotency key. `begin` checks the request and keeps
// a 204 for its key, and `finish` stores the file.
//
// A try can stop between the two, so a repeat takes all the same steps. It's given the kept 204 in
// place of the checks, and `finish` then does whatever is left.
fn upload(
  caller: Staff<Text>,
  request: Request,
  id: Str,
  paper_id: Str,
  body: http.Body,
) -> Response {
  // It's never confirmed on the word of a stored reply.
  claim if succeeds { finish returned _ }

  has_key = request.header("idempotency-key") is not none
  attempt = Upload { family_id: id, paper_id, has_key }
  cleaned = clean(request, body)
  reply = begin(caller, request, attempt, cleaned)
  finish(caller, attempt, cleaned.file().value)
  reply
}

// A fault in the file is held back, so that it's only reported to someone who could have uploaded
// it.
type Cleaned = ready(Frozen<ScanFile>) | faulty(error.Error)

fn clean(request: Request, body: http.Body) -> Cleaned {
  file = request.compute(() => Frozen.of(scan_file.clean(body.bytes))) catch fault {
    return :faulty(fault)
  }

  :ready(file)
}

fn Cleaned.file(self) -> Frozen<ScanFile> {
  match self {
    :ready(file) => file
    :faulty(fault) => fail fault
  }
}

// Returns the reply for once the file is stored.
fn begin(caller: Staff<Text>, request: Request, attempt: Upload, cleaned: Cleaned) -> Response {
  room.write_if_left(request, caller, (state, tx) => {
    access.open_to_change(state, tx, attempt.family_id).family.check_awaits_scan(attempt.paper_id)
    if cleaned is :faulty(fault) { fail fault }
    if attempt.has_key { note_unfinished(edit state, tx, attempt.paper_id) }
    http.empty(204)
  }) catch error.Error(e) {
    if e.cause is not :already_done { fail e }
    match database.read(request, state => withheld_repeat(state, caller, attempt)) {
      :resume => http.empty(204)
      :already_done => fail e
      :not_found => fail error.not_found()
    }
  }
}

// This also forgets old ones. Their idempotency keys lasted a day.
fn note_unfinished(edit state: State, tx: Tx, paper_id: Str) {
  for (key, begun_at) in state.unfinished_uploads.all().to_list() {
    if begun_at < tx.now - 48h { state.unfinished_uploads.remove(key) }
  }

  state.unfinished_uploads.put((tx.user_id, paper_id), tx.now)
}

type Repeat = resume | already_done | not_found

// Once someone has lost any family, the store withholds every reply that it had kept for them, and
// says `already_done`. That's only true of an upload that was finished, so this decides instead.
fn withheld_repeat(state: State, caller: Staff<Text>, attempt: Upload) -> Repeat {
  is_unfinished = state.unfinished_uploads.has((caller.id, attempt.paper_id))
  case = access.open_case(state, caller, attempt.family_id) catch _ {
    // They've lost this very family, so they learn only what they did themselves.
    return if is_unfinished { :not_found } else { :already_done }
  }

  // An earlier release didn't note its unfinished uploads, so the paper has to be looked at too.
  if is_unfinished or case.family.awaits_scan(attempt.paper_id) { :resume } else { :already_done }
}

// Stores the file, unless this is a repeat that has nothing left to do.
fn finish(caller: Staff<Text>, attempt: Upload, file: ScanFile) {
  claim before attachments.create_many(_, _, _, contents, _, _) {
    contents.size == 1 and contents[0] == file.bytes
  }

  // The store lets each owner keep 1 GiB of files. The owner is the family, and not the uploader,
  // since its 64 largest scans take just that.
  owner = attempt.family_id
  (folder, shortage) = (database.upload_folder(), room.shortage_for_adding())
  attachments.create_many(caller, owner, folder, [file.bytes[..]], database, (state, tx, saved) => {
    Upload { family_id, paper_id, has_key } = attempt
    var family = access.open_to_change(state, tx, family_id).family
    state.unfinished_uploads.remove((tx.user_id, paper_id))
    if has_key and is_nothing_left(family, paper_id, saved[0]) { return }

    if shortage is some(no_room) { fail no_room }
    family.add_scan(paper_id, Scan { file: saved[0], media_type: file.media_type })
    state.families.put(family_id, Private(family_id, family))
  })
}

// Another try may have stored this very file, and the paper may have been removed since.
fn is_nothing_left(family: Family, paper_id: Str, file: attachments.File) -> Bool {
  family.scans.get(paper_id)?.file.sha256 == file.sha256 or family.paper(paper_id) is none
}

fn download(caller: Staff<Text>, edit out: http.Stream, request: Request, id: Str, paper_id: Str) {
  claim before send_scan(_, _, sent, _) {
    any access.open_case(_, asker, family_id) returned case {
      asker.id == caller.id and family_id == id and case.family.scans.get(paper_id) == sent
    }
  }

  scan = database.read(request, state => {
    error.found(copy access.open_case(state, caller, id).family.scans.get(paper_id))
  })

  send_scan(request, paper_id, scan, edit out)
}

// The file is named by the paper's id, since its title may give something away.
pub fn send_scan(request: Request, paper_id: Str, scan: Scan, edit out: http.Stream) {
  name = "{paper_id}.{scan.media_type.cut('/').1 else panic("a media type has a slash")}"
  attachments.send(request, database.upload_folder(), scan.file, scan.media_type, name, edit out)
}
