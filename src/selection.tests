import random

const today = Date.of(2027, 3, 1) else panic("that's a date")

fn lasting(id: Str, facts: [Fact], details: [Detail]) -> Paper {
  Paper { id, title: id, proves: copy facts, exposes: copy details, expires: none }
}

fn asking(required: [Fact], papers: [Paper]) -> Situation {
  Situation {
    papers: copy papers,
    required: copy required,
    private_details: [],
    levels: Map(),
    seen_details: [],
    seen_papers: [],
    today,
  }
}

fn chosen_ids(situation: Situation) -> List<Text> {
  :proposed(set) = choose(situation) else panic("nothing was proposed")
  papers_in(situation.papers, set).map(paper => paper.id)
}

fn widow() -> Situation {
  asking(
    ["identity", "widowhood"],
    [
      lasting("registration", ["identity", "widowhood"], ["cnic", "address", "children"]),
      lasting("card", ["identity"], ["cnic"]),
      lasting("certificate", ["widowhood"], ["cause_of_death"]),
    ],
  )
}

test "two papers are chosen over one that exposes more" {
  expect chosen_ids(widow()) == ["card", "certificate"]
}

test "a detail that the donor has seen costs nothing" {
  expect chosen_ids(Situation { ..widow(), seen_details: ["address", "children"] })
    == ["registration"]
}

test "a private detail stays private, even from a donor who has seen it" {
  situation = Situation {
    ..widow(),
    seen_details: ["address", "children"],
    private_details: ["address"],
  }

  expect chosen_ids(situation) == ["card", "certificate"]
}

test "one detail outweighs every milder one that a family could have" {
  (lower, higher) = each((Level.mild, Level.serious), (:mild, :grave), (:serious, :grave))
  facts = List.filled_by(32, at => Fact("fact_{at}"))
  papers = List.filled_by(32, at => {
    lasting("{at}", [facts[at]], List.filled_by(32, detail => Detail("detail_{at}_{detail}")))
  })

  var situation = asking(facts, papers + [lasting("letter", facts, ["sect"])])
  situation.levels = Map.of(papers.flat_map(paper => paper.exposes), detail => (copy detail, lower))
  situation.levels["sect"] = higher
  expect chosen_ids(situation) == papers.map(paper => paper.id)
  situation.levels["sect"] = lower
  expect chosen_ids(situation) == ["letter"]
}

test "when details tie, papers that were seen come first, and then the fewest papers" {
  situation = asking(
    ["a", "b"],
    [lasting("1", ["a"], []), lasting("2", ["b"], []), lasting("3", ["a", "b"], [])],
  )
  expect chosen_ids(situation) == ["3"]
  expect chosen_ids(Situation { ..situation, seen_papers: ["1", "2"] }) == ["1", "2"]
  expect chosen_ids(Situation { ..situation, seen_papers: ["1", "2", "3"] }) == ["3"]
}

test "each fact that can't be proved is named, with the reason" {
  papers = [
    lasting("card", ["identity"], []),
    Paper { ..lasting("slip", ["income"], []), expires: today.plus_days(-1) },
    lasting("bill", ["residence", "income"], ["address"]),
  ]

  situation = asking(["identity", "income", "residence", "disability"], papers)
  expect choose(Situation { ..situation, private_details: ["address"] }) == :unprovable([
    Gap { fact: "income", reason: :expired },
    Gap { fact: "residence", reason: :private },
    Gap { fact: "disability", reason: :no_paper },
  ])

  expect choose(asking(["identity"], []))
    == :unprovable([Gap { fact: "identity", reason: :no_paper }])
}

fn some_labels(edit rng: random.Rng, count: Int, kinds: Int) -> List<Text> {
  List.filled_by(count, _ => "label_{rng.below(kinds)}")
}

fn random_situation(seed: u64) -> Situation {
  var rng = random.new(seed)
  papers = List.filled_by(rng.below(9), at => Paper {
    id: "{at}",
    title: "paper",
    proves: some_labels(edit rng, 1 + rng.below(3), 5).map(label => Fact(label)),
    exposes: some_labels(edit rng, rng.below(4), 8).map(label => Detail(label)),
    expires: if rng.below(2) == 0 { none } else { today.plus_days(rng.below(4) - 1) },
  })

  Situation {
    papers,
    required: some_labels(edit rng, 1 + rng.below(5), 5).map(label => Fact(label)),
    private_details: some_labels(edit rng, rng.below(2), 8).map(label => Detail(label)),
    levels: Map.of(
      some_labels(edit rng, rng.below(12), 8),
      label => (Detail(label), Level.all[rng.below(3)]),
    ),
    seen_details: some_labels(edit rng, rng.below(6), 8).map(label => Detail(label)),
    seen_papers: List.filled_by(rng.below(4), _ => "{rng.below(8)}"),
    today,
  }
}

// A slow model, from the spec's words. It returns what a set reveals, or none if it won't do.
fn model_score(situation: Situation, set: [Paper]) -> (Int, Int, Int, Int, Int)? {
  exposed = Set.of(set.flat_map(paper => paper.exposes))
  if situation.private_details.any(detail => exposed.has(detail)) { return none }
  proved_labels = set.flat_map(paper => paper.proves).map(fact => Text(fact))
  if situation.private_details.any(detail => proved_labels.has(Text(detail))) { return none }
  if set.any(paper => (paper.expires else today) < today) { return none }
  if not situation.required.all(fact => set.any(paper => paper.proves.has(fact))) { return none }
  new_levels =
    exposed.difference(Set.of(situation.seen_details)).map(detail => situation.levels.get(detail))
  (
    new_levels.count(level => level is some(:grave)),
    new_levels.count(level => level is some(:serious) | none),
    new_levels.count(level => level is some(:mild)),
    set.count(paper => not situation.seen_papers.has(paper.id)),
    set.size,
  )
}

test "the choice is as good as the best of all subsets, and has no paper to spare" (seed: u64) {
  situation = random_situation(seed)
  var subsets: List<List<Paper>> = [[]]
  for paper in situation.papers { subsets.append(subsets.map(subset => subset + [paper])) }

  best = subsets.filter_map(subset => model_score(situation, subset)).min()
  :proposed(set) = choose(situation) else {
    expect best is none
    return
  }

  chosen = papers_in(situation.papers, set)
  expect best is not none and model_score(situation, chosen) == best
  for dropped in chosen {
    expect model_score(situation, chosen.filter(paper => paper.id != dropped.id)) is none
  }
}
