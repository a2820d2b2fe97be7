import ./proposal { Statement }

test "a label has one spelling" {
  expect Detail.of(each("home_address", "cnic", "child_2_name", "a".repeat(64))) is not none
  expect Detail.of(each("", "Home_address", "home address", "home-address", "home__address"))
    is none
  expect Detail.of(each("_cnic", "cnic_", "cnic\n", "сnic", "a".repeat(65))) is none
}

test "a paper is valid until its last day ends in Pakistan" {
  card = Paper {
    id: "a",
    title: "Card",
    proves: ["identity"],
    exposes: [],
    expires: Date.of(2027, 3, 1),
  }

  midnight = time.parse("2027-03-02T00:00:00+05:00") else panic("that's a time")
  expect not card.has_expired(date_in_pakistan(midnight - 1ms))
  expect card.has_expired(date_in_pakistan(midnight))
  expect not Paper { ..card, expires: none }.has_expired(date_in_pakistan(midnight))
}

// Unicode's White_Space, its controls and its Default_Ignorable_Code_Point, from its own tables.
fn is_listed_as_unseen(code: Int) -> Bool {
  code is 0..=0x20 | 0x7f..=0xa0 | 0xad | 0x34f | 0x61c | 0x115f..=0x1160 | 0x1680 | 0x17b4..=0x17b5
    or code is 0x180b..=0x180f | 0x2000..=0x200f | 0x2028..=0x202f | 0x205f..=0x206f | 0x3000
    or code is 0x3164 | 0xfe00..=0xfe0f | 0xfeff | 0xffa0 | 0xfff0..=0xfff8 | 0x1bca0..=0x1bca3
    or code is 0x1d173..=0x1d17a | 0xe0000..=0xe0fff
}

test "a new title is refused just if none of its characters can be seen" {
  set_time_limit(2m)
  for code in 0..=0x10ffff {
    c = Char.of(u32(code)) else continue
    text = " \u{200b}{c}\n"
    expect (code, NewTitle.of(text) is none) == (code, is_listed_as_unseen(code))
  }
}

test "a blank text that's already stored is still valid" {
  expect Title.of("\u{200f}") is not none and Statement.of("\u{200f}") is not none
}
