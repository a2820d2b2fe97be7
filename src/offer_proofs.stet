// The search knows a paper by its position, and the terms know it by its id. These carry what's
// proved of the one over to the other.
part of offer

spec fn describe(terms: Terms, situation: Situation, set: Items) -> Bool {
  terms.required == situation.required
    and are_ids_of(terms.papers, situation.papers, set)
    and every detail: Detail {
      terms.exposes.has(detail) == selection.exposes(situation.papers, set, detail)
        and terms.new_details.has(detail)
          == (terms.exposes.has(detail) and not situation.seen_details.has(detail))
    }
}

proof fn best_terms_do_no_harm(records: Records, situation: Situation, set: Items, terms: Terms) {
  require records.are_in(situation) and describe(terms, situation, set)
  require selection.is_acceptable(situation, set) and selection.has_none_to_spare(situation, set)
  require terms.marks_made == records.family.marks_made
  claim if records.family.is_valid() { records.allow(terms) }
  claim if records.family.is_valid() { records.bear_out(terms) }

  if not records.family.is_valid() { return }
  spec papers = situation.papers
  prove every at in 0..papers.size {
    records.family.paper(papers[at].id) == papers[at] and records.family.scans.has(papers[at].id)
  } by {
    prove records.family.papers.has(papers[at])
  }

  prove every at in 0..papers.size {
    every fact: Fact {
      records.proves(papers[at].id, fact) == papers[at].proves.has(fact)
    }
  }

  prove every at in 0..papers.size {
    if has_bit(set, at) { terms.papers.has(papers[at].id) }
  }

  prove every fact in terms.required {
    any id in terms.papers { records.proves(id, fact) }
  } by {
    prove selection.proves(papers, set, fact)
  }

  prove every at in 0..papers.size {
    if has_bit(set, at) {
      any fact in terms.required { records.only_proof_is(papers[at].id, terms, fact) }
    }
  } by {
    prove any fact in terms.required {
      not selection.proves(papers, selection.without(set, at), fact)
    }

    prove every other in 0..papers.size {
      if other != at and has_bit(set, other) { has_bit(selection.without(set, at), other) }
    }

    prove every fact in terms.required {
      if not selection.proves(papers, selection.without(set, at), fact) {
        records.only_proof_is(papers[at].id, terms, fact)
      }
    }
  }
}
