// Why a private mark ends an earlier consent for good, even if the mark is lifted afterward.
import time { Date }
import ./family { Family }
import ./paper { Detail, Paper, has_label }
import ./proposal { Proposal }

// The record on a paper only ever changes to a new number, and has to if a mark that withholds it
// is made or lifted.
pub spec fn may_follow(was: Family, now: Family) -> Bool {
  opaque
  now.marks_made >= was.marks_made and every paper in now.papers {
    now.last_mark_on(paper.id) > was.marks_made
      or (now.last_mark_on(paper.id) == was.last_mark_on(paper.id) and every detail: Detail {
        if has_label(paper, detail) {
          now.private_details.has(detail) == was.private_details.has(detail)
        }
      })
  }
}

// `State.rules` asks this of each change to a family.
pub fn are_recorded(was: Family, now: Family) -> Bool {
  claim result == may_follow(was, now)

  added = now.private_details.filter(detail => not was.private_details.has(detail))
  lifted = was.private_details.filter(detail => not now.private_details.has(detail))
  now.marks_made >= was.marks_made and now.papers.all(paper => {
    now.last_mark_on(paper.id) > was.marks_made
      or (now.last_mark_on(paper.id) == was.last_mark_on(paper.id)
        and not paper.is_withheld_by(added)
        and not paper.is_withheld_by(lifted))
  })
}

// `State.rules` asks this too, so that a mark can't go astray in some other change to her record.
pub fn are_not_lost(was: Family, now: Family) -> Bool {
  was.private_details.all(detail => now.private_details.has(detail))
    or now == was.with_marks_of(now)
}

// A family's record after each of some changes, through all of which it had the paper, whatever
// its date was corrected to.
spec fn is_history(history: [Family], paper: Paper) -> Bool {
  history.size > 0
    and (every family in history {
      any kept in family.papers { Paper { ..kept, expires: paper.expires } == paper }
    })
    and (every at in 1..history.size { may_follow(history[at - 1], history[at]) })
}

// A set is proposed, and a label on one of its papers is private then or at some time later.
// Whatever happens after that, the set is never open to the donor.
pub proof fn a_mark_ends_consent_for_good(
  history: [Family],
  proposal: Proposal,
  paper: Paper,
  detail: Detail,
  today: Date,
) {
  require is_history(history, paper) and history[history.size - 1].is_valid()
  require proposal.terms.marks_made == history[0].marks_made
  require proposal.terms.papers.has(paper.id) and has_label(paper, detail)
  require any family in history { family.private_details.has(detail) }
  claim proposal.status(history[history.size - 1], today) is :lapsed | :withdrawn

  record_outlasts_mark(history, paper, detail, history.size - 1)
}

proof fn record_outlasts_mark(history: [Family], paper: Paper, detail: Detail, last: Int) {
  require is_history(history, paper) and 0 <= last < history.size
  require has_label(paper, detail)
  decreases last
  claim history[last].marks_made >= history[0].marks_made
  claim if any at in 0..=last { history[at].private_details.has(detail) } {
    history[last].private_details.has(detail)
      or history[last].last_mark_on(paper.id) > history[0].marks_made
  }

  if last > 0 { record_outlasts_mark(history, paper, detail, last - 1) }
}
