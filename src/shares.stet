// The donor's routes. A share is a proposal that she has consented to, and it has the same id. A
// donor isn't told about any other proposal, or why a share has gone.
import json { Json }
import server/http { Request, SignedIn }
import server/private_rows { Private }
import server/verbs { Verbs }
import ./access { Share }
import ./disclosure { Disclosure }
import ./paging { PageWanted }
import ./paper { Fact, date_in_pakistan }
import ./papers
import ./state { database }

pub fn add_routes(edit router: http.Router<Text>) {
  router.read("GET /shares", list)
  router.write_stream("GET /shares/:id/papers/:paper_id", download)
}

// `proves` has only the facts that the donor asked about.
data SharedPaper is Json { id: Text, proves: List<Fact> }
data ShareView is Json { id: Text, family: Text, papers: List<SharedPaper> }

data SharePage { shares: List<ShareView>, next: Text? }
SharePage is Json { writes_null = true }

fn view(id: Str, share: Share) -> ShareView {
  ShareView {
    id,
    family: share.family_id,
    papers: share.papers().map(paper => SharedPaper {
      id: paper.id,
      proves: share.required().filter(fact => paper.proves.has(fact)),
    }),
  }
}

fn list(caller: SignedIn<Text>, request: Request, wanted: PageWanted) -> SharePage {
  today = date_in_pakistan(Clock.now())
  database.read(request, state => {
    rows = state.proposals.all_with_key(it => it.consented_for, caller.id).reversed()
    page = rows.page(
      wanted.from,
      wanted.limit,
      (id, _) => view(id, try access.open_share(state, caller, id, today)),
    )
    SharePage { shares: page.items, next: page.next }
  })
}

// The disclosure is saved before the first byte is sent, so no paper leaves without a record.
fn download(
  caller: SignedIn<Text>,
  edit out: http.Stream,
  request: Request,
  id: Str,
  paper_id: Str,
) {
  scan = database.change(caller, (state, tx) => {
    released = access.release(state, caller, id, paper_id, date_in_pakistan(tx.now))
    family_id = released.share.family_id
    key: (Text, Text, Text) = (family_id, tx.user_id, paper_id)
    if not state.disclosures.has(key) {
      disclosure = Disclosure { details: released.paper.exposes, first_sent_at: tx.now }
      state.disclosures.insert(key, Private(family_id, disclosure))
    }

    released.scan
  })

  papers.send_scan(request, paper_id, scan, edit out)
}
