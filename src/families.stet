// The routes for a family's record.
import error
import format { Flat }
import json { Json }
import server/http { Created, Reply, Request, Response, Staff }
import server/private_rows { Private }
import server/verbs { Verbs }
import ./access
import ./family { Family }
import ./level { Level }
import ./paper { Detail, NewTitle }
import ./paging { PageWanted }
import ./role { Role }
import ./room
import ./state { database }
import ./vocabulary

pub fn add_routes(edit router: http.Router<Text>) {
  router.write("POST /families", create)
  router.read("GET /families", list)
  router.read("GET /families/:id", show)
  router.write("DELETE /families/:id", erase)
  router.write("PUT /families/:id/caseworker", hand_over)
  router.read("GET /families/:id/disclosures", list_disclosures)
  router.write("PUT /families/:id/private-details/:label", mark_private)
  router.write("DELETE /families/:id/private-details/:label", lift_mark)
  router.write("PUT /families/:id/ratings/:label", rate)
  router.write("DELETE /families/:id/ratings/:label", remove_rating)
}

data FamilyView is Json { id: Text, name: Text, caseworker: Text, private_details: List<Detail> }

fn view(id: Str, family: Family) -> FamilyView {
  FamilyView {
    id,
    name: family.name,
    caseworker: family.caseworker,
    private_details: family.private_details,
  }
}

data NewFamily is Json { name: NewTitle }

fn create(caller: Staff<Text>, request: Request, new: NewFamily) -> Response {
  room.write_if_left(request, caller, (state, tx) => {
    (id, family) = (tx.new_id(), Family { name: new.name, caseworker: tx.user_id })
    state.families.insert(id, Private(id, family))
    Created(view(id, family)).respond()
  })
}

data FamilyPage { families: List<FamilyView>, next: Text? }
FamilyPage is Json { writes_null = true }

fn list(caller: Staff<Text>, request: Request, wanted: PageWanted) -> FamilyPage {
  database.read(request, state => {
    page = if access.is_admin(caller) {
      state.families.all().page(wanted.from, wanted.limit, (id, _) => copy id)
    } else {
      state.families
        .all_with_key(it => it.caseworker, caller.id)
        .page(wanted.from, wanted.limit, (id, _) => copy id)
    }

    families = page.items.map(id => view(id, access.open_case(state, caller, id).family))
    FamilyPage { families, next: page.next }
  })
}

data FullView is Json {
  summary: Flat<FamilyView>,
  ratings: Map<Detail, Level>,
  unlisted: List<Detail>,
}

fn show(caller: Staff<Text>, request: Request, id: Str) -> FullView {
  database.read(request, state => {
    family = access.open_case(state, caller, id).family
    FullView {
      summary: Flat(view(id, family)),
      ratings: family.ratings,
      unlisted: vocabulary.unlisted(state.labels, family),
    }
  })
}

fn erase(caller: Staff<Text>, request: Request, id: Str) -> Response {
  room.write_to_the_last(request, caller, (state, tx) => {
    // Otherwise those who could open the family could repeat an old request, and be sent its reply.
    tx.withhold_stored_responses(access.open_to_change(state, tx, id).family.caseworker)
    for admin in tx.members.list().items.filter(member => member.role >= Role.admin.rank) {
      tx.withhold_stored_responses(admin.id)
    }

    state.erase_family(id)
    http.empty(204)
  })
}

data Handover is Json { caseworker: Text }

fn hand_over(caller: Staff<Text>, request: Request, id: Str, to: Handover) -> Response {
  room.write_to_the_last(request, caller, (state, tx) => {
    var family = access.open_to_change(state, tx, id).family
    if not (tx.members.get(to.caseworker) is some(member)
        and member.role >= Role.caseworker.rank
        and not member.disabled) {
      fail error.new(422, "no active caseworker has that id", code: "no_such_caseworker")
    }

    // Otherwise the former caseworker could repeat an old request, and be sent its reply again.
    if family.caseworker != to.caseworker { tx.withhold_stored_responses(family.caseworker) }
    family.caseworker = to.caseworker
    state.families.put(id, Private(id, family))
    http.empty(204)
  })
}

// The reply lists the papers that the mark withholds, so that a misspelled label is noticed.
data Marked is Json { withheld_papers: List<Text> }

fn mark_private(caller: Staff<Text>, request: Request, id: Str, label: Str) -> Response {
  detail = detail_named(label)
  room.write_to_the_last(request, caller, (state, tx) => {
    tx.allow_when_full()
    var family = access.open_to_change(state, tx, id).family
    if vocabulary.reply_if_unknown(state.labels, family, [detail]) is some(reply) { return reply }
    spec was = family
    family.mark_private(detail)
    prove vocabulary.adds_only_known(state.labels, was, family)
    state.families.put(id, Private(id, family))
    http.json_of(200, Marked { withheld_papers: family.ids_withheld_by(detail) })
  })
}

fn lift_mark(caller: Staff<Text>, request: Request, id: Str, label: Str) -> Response {
  detail = detail_named(label)
  database.write(request, caller, (state, tx) => {
    var family = access.open_to_change(state, tx, id).family
    family.lift_mark(detail)
    state.families.put(id, Private(id, family))
    http.empty(204)
  })
}

data Rating is Json { level: Level }

fn rate(caller: Staff<Text>, request: Request, id: Str, label: Str, rating: Rating) -> Response {
  detail = detail_named(label)
  room.write_if_left(request, caller, (state, tx) => {
    var family = access.open_to_change(state, tx, id).family
    if vocabulary.reply_if_unknown(state.labels, family, [detail]) is some(reply) { return reply }
    spec was = family
    family.rate(detail, rating.level)
    prove vocabulary.adds_only_known(state.labels, was, family)
    state.families.put(id, Private(id, family))
    http.empty(204)
  })
}

fn remove_rating(caller: Staff<Text>, request: Request, id: Str, label: Str) -> Response {
  detail = detail_named(label)
  room.write_if_left(request, caller, (state, tx) => {
    var family = access.open_to_change(state, tx, id).family
    family.remove_rating(detail)
    state.families.put(id, Private(id, family))
    http.empty(204)
  })
}

fn detail_named(label: Str) -> Detail {
  Detail.of(label) else fail error.bad_request("a detail must be lower-case words joined by _")
}

data DisclosureView is Json {
  donor: Text,
  paper: Text,
  details: List<Detail>,
  first_sent_at: Moment,
}

data DisclosurePage { disclosures: List<DisclosureView>, next: Text? }
DisclosurePage is Json { writes_null = true }

fn list_disclosures(
  caller: Staff<Text>,
  request: Request,
  id: Str,
  wanted: PageWanted,
) -> DisclosurePage {
  database.read(request, state => {
    case = access.open_case(state, caller, id)
    page = state.disclosures.all()
      .under(id)
      .page(wanted.from, wanted.limit, ((_, donor, paper), row) => {
        disclosure = case.open(row)
        DisclosureView {
          donor,
          paper,
          details: disclosure.details,
          first_sent_at: disclosure.first_sent_at,
        }
      })

    DisclosurePage { disclosures: page.items, next: page.next }
  })
}
