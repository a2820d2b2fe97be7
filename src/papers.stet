// The routes by which a caseworker keeps a family's papers.
import error
import json { Json }
import time { Date }
import server/attachments
import server/http { Created, Reply, Request, Response, Staff }
import server/private_rows { Private }
import server/saved_state { Tx }
import server/verbs { Verbs }
import ./access
import ./family { Family, Scan }
import ./paper { Detail, Details, Facts, NewTitle, Paper, date_in_pakistan, has_label }
import ./proposal { Proposal }
import ./room
import ./scan_file { ScanFile }
import ./state { database, State }
import ./vocabulary
import ./withdrawals

const max_scan_bytes = 16 << 20

pub fn add_routes(edit router: http.Router<Text>) {
  router.write("POST /families/:id/papers", describe)
  router.read("GET /families/:id/papers", list)
  router.write("DELETE /families/:id/papers/:paper_id", remove)
  router.stream("GET /families/:id/papers/:paper_id/file", download)
  router.with(http.Options { max_body: max_scan_bytes }, group => {
    group.write("PUT /families/:id/papers/:paper_id/file", upload)
  })

  // A correction may rewrite all of a family's proposals, as a withdrawal may.
  router.with(http.Options { cpu: 30s, memory: 1 << 30 }, group => {
    group.write("PUT /families/:id/papers/:paper_id/expires", correct_expiry)
  })
}

data PaperView {
  id: Text,
  title: Text,
  proves: Facts,
  exposes: Details,
  expires: Date?,
  has_file: Bool,
}

PaperView is Json { writes_null = true }

fn view(family: Family, paper: Paper) -> PaperView {
  Paper { id, title, proves, exposes, expires } = paper
  PaperView { id, title, proves, exposes, expires, has_file: family.scans.has(id) }
}

// No field may be left out, so that a slip can't make a paper look harmless or everlasting.
data NewPaper is Json { title: NewTitle, proves: Facts, exposes: Details, expires: Date?? }

fn describe(caller: Staff<Text>, request: Request, id: Str, new: NewPaper) -> Response {
  expires = error.check_field("expires", new.expires, "is needed, and may be null")
  room.write_if_left(request, caller, (state, tx) => {
    var family = access.open_to_change(state, tx, id).family
    labels = vocabulary.labels_of(new.proves) + new.exposes
    if vocabulary.refusal_of(state.labels, family, labels) is some(refusal) { return refusal }

    paper = Paper {
      id: tx.new_id(),
      title: new.title,
      proves: new.proves,
      exposes: new.exposes,
      expires,
    }

    spec was = family
    prove every label: Detail {
      if has_label(paper, label) { labels.has(label) }
    }

    family.add_paper(paper)
    prove vocabulary.adds_only_known(state.labels, was, family)
    state.families.put(id, Private(id, family))
    Created(view(family, paper)).respond()
  })
}

data PaperList is Json { papers: List<PaperView> }

fn list(caller: Staff<Text>, request: Request, id: Str) -> PaperList {
  database.read(request, state => {
    family = access.open_case(state, caller, id).family
    PaperList { papers: family.papers.map(paper => view(family, paper)) }
  })
}

data Correction is Json { expires: Date?? }

fn correct_expiry(
  caller: Staff<Text>,
  request: Request,
  id: Str,
  paper_id: Str,
  correction: Correction,
) -> Response {
  expires = error.check_field("expires", correction.expires, "is needed, and may be null")
  room.write_if_left(request, caller, (state, tx) => {
    family = save_expiry(edit state, tx, id, paper_id, expires)
    http.json_of(200, view(family, family.paper(paper_id) else panic("it was just corrected")))
  })
}

// Returns her record as it is now.
fn save_expiry(edit state: State, tx: Tx, id: Str, paper_id: Str, expires: Date?) -> Family {
  claim state.families.differs_only_at(old state.families, id)
  claim identical(state.disclosures, old state.disclosures)
  claim every other: Text {
    identical(state.proposals.row(other), (old state).proposals.row(other))
      or ((old state).proposals.row(other) is some(row)
        and row.read(private_rows.read_as(id)) is some(was)
        and identical(
          state.proposals.row(other),
          Private(id, Proposal { ..was, stays_lapsed: true }),
        ))
  }

  claim if succeeds {
    access.open_to_change(old state, tx, id) returns case
      and state.holds_family(id, result)
      and result.has_correction_of(case.family, paper_id, expires)
  }

  claim if succeeds and (old state).is_valid() { state.is_valid() }

  claim withdrawals.records_no_refusal(old state, state)

  // The harm: a donor from whom she has withdrawn can have her papers again.
  claim if succeeds {
    withdrawals.reopens_nothing_withdrawn(old state, state, id, date_in_pakistan(tx.now))
  }

  case = access.open_to_change(state, tx, id)
  prove state.holds_family(case.id(), case.family)
  var family = case.family
  family.correct_expiry(paper_id, expires)

  today = date_in_pakistan(tx.now)
  state.families.put(id, Private(id, family))
  prove state.holds_family(case.id(), family)
  spec between = state
  withdrawals.keep_lapsed_if_withdrawn(edit state, case, paper_id, today)
  proof withdrawals.correction_reopens_nothing(
    old state,
    between,
    state,
    case,
    family,
    paper_id,
    expires,
    today,
  )
  family
}

fn remove(caller: Staff<Text>, request: Request, id: Str, paper_id: Str) -> Response {
  room.write_to_the_last(request, caller, (state, tx) => {
    var family = access.open_to_change(state, tx, id).family
    family.remove_paper(paper_id)
    state.families.put(id, Private(id, family))
    http.empty(204)
  })
}

// `attachments.receive` would put a picture on the disk with its notes, and `create_many` doesn't
// look at an idempotency key. So a write first decides the reply, and keeps it for the key. A
// repeat goes on to save the file too, in case the first try stopped in between.
fn upload(
  caller: Staff<Text>,
  request: Request,
  id: Str,
  paper_id: Str,
  body: http.Body,
) -> Response {
  // It's never confirmed on the word of a stored reply.
  claim if succeeds { save_scan returned _ }

  file = request.compute(() => Frozen.of(scan_file.clean(body.bytes))) catch refusal {
    _ = begin_upload(caller, request, id, paper_id, refusal)
    fail refusal
  }

  reply = begin_upload(caller, request, id, paper_id, none)
  save_scan(caller, id, paper_id, file.value, has_key(request))
  reply
}

fn has_key(request: Request) -> Bool { request.header("idempotency-key") is not none }

// Returns the reply for once the file is saved. A fault in the file is only reported to someone who
// could have uploaded it.
fn begin_upload(
  caller: Staff<Text>,
  request: Request,
  id: Str,
  paper_id: Str,
  refusal: error.Error?,
) -> Response {
  is_keyed = has_key(request)
  room.write_if_left(request, caller, (state, tx) => {
    access.open_to_change(state, tx, id).family.check_awaits_scan(paper_id)
    if refusal is some(reason) { fail reason }
    if is_keyed { state.note_upload_begun(tx.user_id, paper_id, tx.now) }
    http.empty(204)
  }) catch error.Error(e) {
    // Someone who has lost any family is told this of every key that they had used.
    if e.cause is not :already_done { fail e }
    if not database.read(request, state => is_unfinished(state, caller, id, paper_id)) { fail e }
    http.empty(204)
  }
}

// If they've lost this family, the answer goes only by what they did themselves, and is 404 if
// they didn't finish.
fn is_unfinished(state: State, caller: Staff<Text>, id: Str, paper_id: Str) -> Bool {
  was_left = state.unfinished_uploads.has((caller.id, paper_id))
  case = access.open_case(state, caller, id) catch lost {
    if was_left { fail lost }
    return false
  }

  // An earlier release didn't note the uploads that it began.
  was_left or case.family.awaits_scan(paper_id)
}

// The family's quota pays for the file.
fn save_scan(caller: Staff<Text>, id: Str, paper_id: Str, file: ScanFile, is_keyed: Bool) {
  claim before attachments.create_many(_, _, _, contents, _, _) {
    contents.size == 1 and contents[0] == file.bytes
  }

  (folder, refusal) = (database.upload_folder(), room.refusal_to_add())
  attachments.create_many(caller, id, folder, [file.bytes[..]], database, (state, tx, saved) => {
    var family = access.open_to_change(state, tx, id).family
    state.unfinished_uploads.remove((tx.user_id, paper_id))

    // Another try with this key may have saved it, and the paper may have been removed since.
    is_saved = family.scans.get(paper_id)?.file.sha256 == saved[0].sha256
    if is_keyed and (is_saved or family.paper(paper_id) is none) { return }
    if refusal is some(reason) { fail reason }
    family.add_scan(paper_id, Scan { file: saved[0], media_type: file.media_type })
    state.families.put(id, Private(id, family))
  })
}

fn download(caller: Staff<Text>, edit out: http.Stream, request: Request, id: Str, paper_id: Str) {
  claim before send_scan(_, _, sent, _) {
    any access.open_case(_, asker, family_id) returned case {
      asker.id == caller.id and family_id == id and case.family.scans.get(paper_id) == sent
    }
  }

  scan = database.read(request, state => {
    error.found(copy access.open_case(state, caller, id).family.scans.get(paper_id))
  })

  send_scan(request, paper_id, scan, edit out)
}

// The file is named by the paper's id, since its title may give something away.
pub fn send_scan(request: Request, paper_id: Str, scan: Scan, edit out: http.Stream) {
  name = "{paper_id}.{scan.media_type.cut('/').1 else panic("a media type has a slash")}"
  attachments.send(request, database.upload_folder(), scan.file, scan.media_type, name, edit out)
}
