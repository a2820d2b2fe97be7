// The donor's routes. A share is a proposal that she has consented to, and it has the same id. A
// donor isn't told about any other proposal, or why a share has gone.
import error
import json { Json }
import time { Date }
import server/http { Request, SignedIn }
import server/private_rows { Private }
import server/saved_state { Tx }
import server/verbs { Verbs }
import ./access
import ./disclosure { Disclosure }
import ./family { Scan }
import ./paging { PageWanted }
import ./paper { Fact, Paper, date_in_pakistan }
import ./room
import ./scans
import ./state { database, State }

pub fn add_routes(edit router: http.Router<Text>) {
  router.read("GET /shares", list)
  router.write_stream("GET /shares/:id/papers/:paper_id", download)
}

// `proves` has only the facts that the donor asked about.
pub data SharedPaper is Json { id: Text, proves: List<Fact> }
pub data ShareView is Json { id: Text, family: Text, papers: List<SharedPaper> }

data SharePage { shares: List<ShareView>, next: Text? }
SharePage is Json { writes_null = true }

fn view(id: Str, family_id: Str, required: [Fact], in_set: [Paper]) -> ShareView {
  claim result.papers.map(shown => shown.id) == in_set.map(paper => paper.id)
  claim every at, shown in result.papers {
    every fact: Fact {
      shown.proves.has(fact) == (required.has(fact) and in_set[at].proves.has(fact))
    }
  }

  ShareView {
    id,
    family: family_id,
    papers: in_set.map(paper => SharedPaper {
      id: paper.id,
      proves: required.filter(fact => paper.proves.has(fact)),
    }),
  }
}

// What the donor's list shows for a proposal, if anything. privacy.stet proves what it leaves out.
pub fn entry_for(state: State, caller: SignedIn<Text>, id: Str, today: Date) -> ShareView? {
  // It names no paper outside the set that she agreed to, and no fact that the donor didn't ask
  // about.
  claim if result is some(entry) {
    access.open_share(state, caller, id, today) is some(share) and every shown in entry.papers {
      share.terms().papers.has(shown.id)
        and every fact in shown.proves { share.terms().required.has(fact) }
    }
  }

  share = try access.open_share(state, caller, id, today)
  view(id, share.family_id, share.required(), share.papers())
}

fn list(caller: SignedIn<Text>, request: Request, wanted: PageWanted) -> SharePage {
  today = date_in_pakistan(Clock.now())
  database.read(request, state => {
    rows = state.proposals.all_with_key(it => it.consented_for, caller.id).reversed()
    page = rows.page(wanted.from, wanted.limit, (id, _) => entry_for(state, caller, id, today))
    SharePage { shares: page.items, next: page.next }
  })
}

// Such a request may be answered without any of the scan, by a 304, a 412 or a 416. So it can't be
// the one that's recorded.
fn is_conditional(request: Request) -> Bool {
  request.header("if-match") is not none
    or request.header("if-none-match") is not none
    or request.header("if-range") is not none
}

// The disclosure is saved before the first byte is sent, so no paper leaves without a record.
fn download(
  caller: SignedIn<Text>,
  edit out: http.Stream,
  request: Request,
  id: Str,
  paper_id: Str,
) {
  claim before scans.send_scan(_, _, sent, _) {
    any record_download(_, _, asked_id, asked_paper, _) returned scan {
      asked_id == id and asked_paper == paper_id and identical(scan, sent)
    }
  }

  claim before scans.send_scan(_, _, _, _) { saved_state.Database.change returned _ }

  obstacles = Obstacles {
    first: if is_conditional(request) {
      error.new(400, "a paper's first download can't have a condition", code: "conditional")
    } else {
      room.shortage_for_adding()
    },
    again: room.shortage_for_sending(),
  }

  scan = database.change(caller, (state, tx) => {
    tx.allow_when_full()  // A donor isn't staff, and `obstacles` has already judged the room.
    record_download(edit state, tx, id, paper_id, obstacles)
  })

  scans.send_scan(request, paper_id, scan, edit out)
}

// Why a donor who may have a paper can't have it now, for the first time or again.
data Obstacles { first: error.Error?, again: error.Error? }

fn record_download(
  edit state: State,
  tx: Tx,
  id: Str,
  paper_id: Str,
  obstacles: Obstacles,
) -> Scan {
  claim if succeeds {
    access.release(old state, tx, id, paper_id) returns released
      and identical(result, released.scan)
      and state.disclosures.row((released.share.family_id, tx.user_id, paper_id)) is not none
  }

  released = access.release(state, tx, id, paper_id)
  family_id = released.share.family_id
  key: (Text, Text, Text) = (family_id, tx.user_id, paper_id)
  if state.disclosures.has(key) {
    if obstacles.again is some(reason) { fail reason }
  } else {
    if obstacles.first is some(reason) { fail reason }
    disclosure = Disclosure { details: released.paper.exposes, first_sent_at: tx.now }
    state.disclosures.insert(key, Private(family_id, disclosure))
  }

  state.downloads += 1
  released.scan
}
