// A set of papers that has been proposed for one donor.
import ./paper { Detail, Facts }

// What she is asked to agree to. `papers` has ids, `exposes` has every detail on those papers, and
// `new_details` has the ones that the donor hadn't seen.
pub data Terms {
  donor: Text,
  required: Facts,
  papers: List<Text>,
  exposes: List<Detail>,
  new_details: List<Detail>,
  proposed_at: Moment,
}

pub data Proposal { terms: Terms }
