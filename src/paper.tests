test "a label has one spelling" {
  expect Detail.of(each("home_address", "cnic", "child_2_name", "a".repeat(64))) is not none
  expect Detail.of(each("", "Home_address", "home address", "home-address", "home__address"))
    is none
  expect Detail.of(each("_cnic", "cnic_", "cnic\n", "сnic", "a".repeat(65))) is none
}

test "a paper is valid until its last day ends in Pakistan" {
  card = Paper {
    id: "a",
    title: "Card",
    proves: ["identity"],
    exposes: [],
    expires: Date.of(2027, 3, 1),
  }

  midnight = time.parse("2027-03-02T00:00:00+05:00") else panic("that's a time")
  expect not card.has_expired(date_in_pakistan(midnight - 1ms))
  expect card.has_expired(date_in_pakistan(midnight))
  expect not Paper { ..card, expires: none }.has_expired(date_in_pakistan(midnight))
}
