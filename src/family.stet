// A family that the fund supports, and its collection of papers.
import error
import time { Date }
import server/attachments
import ./level { LabelList, Level }
import ./marks
import ./paper { Detail, Paper, Papers, Title, has_label, max_papers }
import ./proposal { Terms, is_still_safe }

const max_private_details = 256
const max_ratings = 256

// The uploaded file of a paper.
pub data Scan { file: attachments.File, media_type: Text }

// `name` is for the fund's own staff, and is never sent to a donor. `scans` is by the paper's id.
//
// A private mark gets the next number when it's made and when it's lifted, and `last_withheld_by`
// has the latest for each paper that it withheld. That outlasts the mark, so lifting it doesn't
// bring an old consent back.
//
// `ratings` has the levels that she has given to labels herself.
pub data Family {
  name: Title,
  caseworker: Text,
  private_details: List<Detail> = [],
  papers: Papers = [],
  scans: Map<Text, Scan> = Map(),
  marks_made: Int = 0,
  last_withheld_by: Map<Text, Int> = Map(),
  ratings: Map<Detail, Level> = Map(),
}

// What every stored family satisfies. `State.rules` proves that each change keeps it true.
pub spec fn Family.is_valid(self) -> Bool {
  @papers.all_distinct(paper => paper.id)
    and @marks_made >= 0
    and every id: Text { @last_mark_on(id) <= @marks_made }
}

// Each paper is as it was or has a new id, and one that had a scan still has that scan.
pub spec fn Family.alters_no_paper_of(self, was: Family) -> Bool {
  opaque
  (every paper in @papers {
    was.papers.has(paper) or every earlier in was.papers { earlier.id != paper.id }
  })
    and every paper in @papers {
      if was.scans.get(paper.id) is some(scan) { @scans.get(paper.id) == scan }
    }
}

// The whole record is as it was, but perhaps for the expiry date of one paper.
pub spec fn Family.alters_only_a_date_of(self, was: Family) -> Bool {
  opaque
  self == Family { ..was, papers: @papers }
    and @papers.size == was.papers.size
    and (every at, paper in @papers { paper == Paper { ..was.papers[at], expires: paper.expires } })
    and every at in 0..@papers.size {
      every earlier in 0..at {
        @papers[at] == was.papers[at] or @papers[earlier] == was.papers[earlier]
      }
    }
}

// Any set that could be shared before still can.
pub spec fn Family.lapses_no_set_of(self, was: Family) -> Bool {
  opaque
  every terms: Terms {
    every today: Date {
      if is_still_safe(terms, was, today) { is_still_safe(terms, self, today) }
    }
  }
}

pub fn Family.paper(self, id: Str) -> read Paper? {
  claim if result is some(found) { found.id == id and @papers.has(found) }
  claim (result is none) == every paper in @papers { paper.id != id }

  @papers.first_where(paper => paper.id == id)
}

// The number of the latest mark that withheld the paper, or 0 if none has.
pub fn Family.last_mark_on(self, paper_id: Str) -> Int { @last_withheld_by.get(paper_id) else 0 }

pub fn Family.add_paper(edit self, take paper: Paper) {
  require @paper(paper.id) is none

  if @papers.size == max_papers {
    fail error.conflict("a family can have at most 64 papers", code: "too_many_papers")
  }

  @papers.push(paper)
}

pub fn Family.awaits_scan(self, paper_id: Str) -> Bool {
  @paper(paper_id) is not none and not @scans.has(paper_id)
}

// A scan can't be replaced, or a donor could be sent something that she never agreed to.
pub fn Family.check_awaits_scan(self, paper_id: Str) {
  if @paper(paper_id) is none { fail error.not_found() }
  if @scans.has(paper_id) {
    fail error.conflict("this paper already has its file", code: "has_file")
  }
}

pub fn Family.add_scan(edit self, paper_id: Str, take scan: Scan) {
  claim if succeeds { @scans.get(paper_id) == old scan }
  claim @alters_no_paper_of(old self)

  @check_awaits_scan(paper_id)
  @scans[paper_id] = scan
}

// The paper with this id has the new date, and every paper is otherwise as it was, in its place.
pub spec fn Family.has_correction_of(self, was: Family, id: Str, expires: Date?) -> Bool {
  opaque
  was.paper(id) is some(paper)
    and @paper(id) == Paper { ..paper, expires }
    and (every other: Text { other == id or @paper(other) == was.paper(other) })
    and @papers.size == was.papers.size
    and every at in 0..@papers.size { @papers[at].id == was.papers[at].id }
}

pub fn Family.correct_expiry(edit self, id: Str, expires: Date?) {
  claim succeeds == ((old self).paper(id) is not none)
  claim if succeeds { @has_correction_of(old self, id, expires) } else { identical(self, old self) }
  claim identical(self, Family { ..old self, papers: @papers })
  claim @alters_only_a_date_of(old self)
  claim marks.may_follow(old self, self)
  claim if (old self).is_valid() { @is_valid() }

  at = error.found(@papers.find_where(paper => paper.id == id))
  @papers[at].expires = expires
}

pub fn Family.remove_paper(edit self, id: Str) {
  claim if succeeds { @paper(id) is none and not @scans.has(id) }
  claim every paper in @papers { (old @papers).has(paper) }
  claim every other: Text { other == id or @scans.get(other) == (old @scans).get(other) }
  claim @alters_no_paper_of(old self)
  claim if (old self).is_valid() { @is_valid() }

  if @paper(id) is none { fail error.not_found() }
  @papers.retain(paper => paper.id != id)
  _ = @scans.swap_remove(id)
  _ = @last_withheld_by.swap_remove(id)
}

pub fn Family.mark_private(edit self, detail: Detail) {
  claim if succeeds { @private_details.has(detail) }
  claim every marked in old @private_details { @private_details.has(marked) }
  claim every marked in @private_details { marked == detail or (old @private_details).has(marked) }
  claim if fails or (old @private_details).has(detail) { identical(self, old self) }
  claim marks.may_follow(old self, self)
  claim @alters_no_paper_of(old self)
  claim if (old self).is_valid() { @is_valid() }

  // A new mark is recorded on each paper that it withholds, and on no other.
  claim if succeeds and not (old @private_details).has(detail) {
    @marks_made == old @marks_made + 1 and every id: Text {
      @last_mark_on(id)
        == if @ids_withheld_by(detail).has(id) { @marks_made } else { (old self).last_mark_on(id) }
    }
  }

  if @private_details.has(detail) { return }
  if @private_details.size >= max_private_details {
    fail error.conflict("a family can have at most 256 private details", code: "too_many_details")
  }

  @private_details.push(detail)
  @record_mark(detail)
}

// The mark is recorded again, because an earlier release didn't record one on a paper that only
// proves its label. Without this, lifting such a mark would bring a lapsed set back.
pub fn Family.lift_mark(edit self, detail: Detail) {
  claim every other: Detail {
    @private_details.has(other) == (other != detail and (old @private_details).has(other))
  }

  claim identical(self, (old self).with_marks_of(self))
  claim marks.may_follow(old self, self)
  claim if (old self).is_valid() { @is_valid() }
  claim if (old self).is_valid() { @lapses_no_set_of(old self) }

  if not @private_details.has(detail) { return }
  @private_details.retain(marked => marked != detail)
  @record_mark(detail)
}

fn Family.record_mark(edit self, detail: Detail) {
  claim @marks_made == old @marks_made + 1
  claim every id: Text {
    @last_mark_on(id)
      == if @ids_withheld_by(detail).has(id) { @marks_made } else { (old self).last_mark_on(id) }
  }

  @marks_made += 1
  withheld = @ids_withheld_by(detail)
  for done, id in withheld {
    invariant every other: Text {
      @last_mark_on(other)
        == if withheld[..done].has(other) { @marks_made } else { (old self).last_mark_on(other) }
    }

    @last_withheld_by[id] = @marks_made
  }
}

pub fn Family.with_marks_of(self, other: Family) -> Family {
  Family {
    ..self,
    private_details: other.private_details,
    marks_made: other.marks_made,
    last_withheld_by: other.last_withheld_by,
  }
}

pub fn Family.ids_withheld_by(self, detail: Detail) -> List<Text> {
  claim every id: Text {
    result.has(id) == any paper in @papers { paper.id == id and has_label(paper, detail) }
  }

  @papers.filter(paper => paper.is_withheld_by([detail])).map(paper => paper.id)
}

// Her own rating comes first, whether it's higher or lower than the fund's.
pub fn Family.level_of(self, list: LabelList, detail: Detail) -> Level {
  claim if @ratings.get(detail) is some(rated) { result == rated }
  claim if not @ratings.has(detail) and list.row(detail) is some(listed) { result == listed }
  claim if not @ratings.has(detail) and list.row(detail) is none { result is :serious }

  @ratings.get(detail) else list.get(detail) else :serious
}

pub fn Family.rate(edit self, label: Detail, level: Level) {
  claim if succeeds { @ratings.get(label) == level }
  claim every other: Detail {
    other == label or @ratings.get(other) == (old @ratings).get(other)
  }

  claim identical(self, Family { ..old self, ratings: @ratings })

  if not @ratings.has(label) and @ratings.size >= max_ratings {
    fail error.conflict("a family can have at most 256 ratings", code: "too_many_details")
  }

  @ratings[label] = level
}

pub fn Family.remove_rating(edit self, label: Detail) {
  claim not @ratings.has(label)
  claim every other: Detail {
    other == label or @ratings.get(other) == (old @ratings).get(other)
  }

  claim identical(self, Family { ..old self, ratings: @ratings })

  @ratings.retain((rated, _) => rated != label)
}
