// Which labels may be used for a family. Once the fund has a list, a second word for the same thing
// is refused, since a mark on one wouldn't cover the other.
import json { Json }
import server/http { Response }
import ./family { Family }
import ./level { LabelList }
import ./paper { Detail, Fact, has_label }

pub spec fn is_own(family: Family, label: Detail) -> Bool {
  family.private_details.has(label)
    or family.ratings.has(label)
    or any paper in family.papers { has_label(paper, label) }
}

pub spec fn is_known(list: LabelList, family: Family, label: Detail) -> Bool {
  opaque
  list.size() == 0 or list.row(label) is not none or is_own(family, label)
}

// Each label that the family has now was listed or already its own, unless the list was empty.
pub spec fn adds_only_known(list: LabelList, was: Family, now: Family) -> Bool {
  opaque
  every label: Detail {
    if is_own(now, label) { is_known(list, was, label) }
  }
}

pub fn labels_of(facts: [Fact]) -> List<Detail> {
  claim every label: Detail {
    result.has(label) == any fact in facts { Str(fact) == Str(label) }
  }

  facts.map(fact => Detail(Str(fact)))
}

// The family's own labels that the list lacks, sorted.
pub fn unlisted(list: LabelList, family: Family) -> List<Detail> {
  on_papers = family.papers.flat_map(paper => labels_of(paper.proves) + paper.exposes)
  missing_from(list, on_papers + family.private_details + family.ratings.keys())
}

// An empty list lacks nothing.
fn missing_from(list: LabelList, labels: [Detail]) -> List<Detail> {
  claim every label: Detail {
    result.has(label) == (list.size() > 0 and list.row(label) is none and labels.has(label))
  }

  if list.size() == 0 { return [] }
  Set.of(labels).keys().filter(label => not list.has(label)).sorted()
}

data UnknownLabels is Json {
  error: Text = "unknown_label",
  message: Text = "some labels aren't on the fund's list",
  labels: List<Detail>,
}

// The reply to a request that uses these labels, unless all of them are known.
pub fn reply_if_unknown(list: LabelList, family: Family, labels: [Detail]) -> Response? {
  claim (result is none) == every label in labels { is_known(list, family, label) }

  unknown = unknown_among(list, family, labels)
  if unknown.is_empty() { return none }
  http.json(422, json.encode(UnknownLabels { labels: unknown }))
}

// With a loop here, each route's proof goes by this claim. It gets lost in the sort otherwise.
fn unknown_among(list: LabelList, family: Family, labels: [Detail]) -> List<Detail> {
  claim every label: Detail {
    result.has(label) == (labels.has(label) and not is_known(list, family, label))
  }

  missing = missing_from(list, labels)
  var unknown = List<Detail>()
  for done, label in missing {
    invariant every other: Detail {
      unknown.has(other) == (missing[..done].has(other) and not is_own(family, other))
    }

    if not has_as_own(family, label) { unknown.push(label) }
  }

  unknown
}

fn has_as_own(family: Family, label: Detail) -> Bool {
  claim result == is_own(family, label)

  family.private_details.has(label)
    or family.ratings.has(label)
    or family.papers.any(paper => paper.carries(label))
}
