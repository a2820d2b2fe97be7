// The routes by which a caseworker keeps a family's papers.
import error
import json { Json }
import time { Date }
import server/attachments
import server/http { Created, Reply, Request, Response, Staff }
import server/private_rows { Private }
import server/rules
import server/verbs { Verbs }
import ./access
import ./family { Family, Scan }
import ./paper { Details, Facts, Paper, Title }
import ./room
import ./state { database }

const max_scan_bytes = 16 << 20

pub fn add_routes(edit router: http.Router<Text>) {
  router.write("POST /families/:id/papers", describe)
  router.read("GET /families/:id/papers", list)
  router.write("DELETE /families/:id/papers/:paper_id", remove)
  router.stream("GET /families/:id/papers/:paper_id/file", download)
  router.with(http.Options { max_body: max_scan_bytes, stream_body: true }, group => {
    group.write_stream("PUT /families/:id/papers/:paper_id/file", upload)
  })
}

data PaperView {
  id: Text,
  title: Text,
  proves: Facts,
  exposes: Details,
  expires: Date?,
  has_file: Bool,
}

PaperView is Json { writes_null = true }

fn view(family: Family, paper: Paper) -> PaperView {
  Paper { id, title, proves, exposes, expires } = paper
  PaperView { id, title, proves, exposes, expires, has_file: family.scans.has(id) }
}

// No field may be left out, so that a slip can't make a paper look harmless or everlasting.
data NewPaper is Json { title: Title, proves: Facts, exposes: Details, expires: Date?? }

fn describe(caller: Staff<Text>, request: Request, id: Str, new: NewPaper) -> Response {
  expires = error.check_field("expires", new.expires, "is needed, and may be null")
  room.write_if_left(request, caller, (state, tx) => {
    var family = access.open_to_change(state, tx, id).family
    paper = Paper {
      id: tx.new_id(),
      title: new.title,
      proves: new.proves,
      exposes: new.exposes,
      expires,
    }

    family.add_paper(paper)
    state.families.put(id, Private(id, family))
    Created(view(family, paper)).respond()
  })
}

data PaperList is Json { papers: List<PaperView> }

fn list(caller: Staff<Text>, request: Request, id: Str) -> PaperList {
  database.read(request, state => {
    family = access.open_case(state, caller, id).family
    PaperList { papers: family.papers.map(paper => view(family, paper)) }
  })
}

fn remove(caller: Staff<Text>, request: Request, id: Str, paper_id: Str) -> Response {
  database.write(request, caller, (state, tx) => {
    var family = access.open_to_change(state, tx, id).family
    family.remove_paper(paper_id)
    state.families.put(id, Private(id, family))
    http.empty(204)
  })
}

fn upload(caller: Staff<Text>, edit out: http.Stream, request: Request, id: Str, paper_id: Str) {
  has_room = room.is_left()
  attachments.receive_only(
    [:pdf, :jpeg, :png, :webp],
    request,
    rules.staff(caller),
    database.upload_folder(),
    max_scan_bytes,
    edit out,
    database,
    // This runs before the body is read, and again in the change. The family's quota pays.
    (state, tx) => {
      access.open_to_change(state, tx, id).family.check_awaits_scan(paper_id)
      if not has_room { fail room.ran_out() }
      copy id
    },
    (state, tx, file, file_type) => {
      var family = access.open_to_change(state, tx, id).family
      family.add_scan(paper_id, Scan { file, media_type: file_type.media_type })
      state.families.put(id, Private(id, family))
      http.empty(204)
    },
  )
}

fn download(caller: Staff<Text>, edit out: http.Stream, request: Request, id: Str, paper_id: Str) {
  claim before send_scan(_, _, sent, _) {
    any access.open_case(_, asker, family_id) returned case {
      asker.id == caller.id and family_id == id and case.family.scans.get(paper_id) == sent
    }
  }

  scan = database.read(request, state => {
    error.found(copy access.open_case(state, caller, id).family.scans.get(paper_id))
  })

  send_scan(request, paper_id, scan, edit out)
}

// The file is named by the paper's id, since its title may give something away.
pub fn send_scan(request: Request, paper_id: Str, scan: Scan, edit out: http.Stream) {
  name = "{paper_id}.{scan.media_type.cut('/').1 else panic("a media type has a slash")}"
  attachments.send(request, database.upload_folder(), scan.file, scan.media_type, name, edit out)
}
