// What a caseworker says about a paper, and when it may be shared.
import time { Date }
import unicode

pub type Title = Text where 1 <= it.char_count() <= 200

// A Title that's already stored may be blank.
pub type NewTitle = Title where has_visible_char(it), "can't be blank"

pub fn has_visible_char(text: Str) -> Bool {
  text.chars.any(c => {
    not (c.is_space() or unicode.category(c) is :control or unicode.is_default_ignorable(c))
  })
}

// Something that a paper proves, such as "widowhood".
pub type Fact = distinct Text where is_label(it), "must be lower-case words joined by _"

// Something that a paper gives away, such as "home_address".
pub type Detail = distinct Text where is_label(it), "must be lower-case words joined by _"

// A label has just one spelling, so that "Home Address" can't get past a mark on "home_address".
fn is_label(text: Str) -> Bool {
  text.size <= 64
    and text.split('_').all(word => word != "" and word.bytes.all(b => b is 'a'..='z' | '0'..='9'))
}

pub type Facts = List<Fact> where 1 <= it.size <= 32
pub type Details = List<Detail> where it.size <= 32

// `expires` is the last day on which the paper is valid, or none if it never expires.
pub data Paper { id: Text, title: Title, proves: Facts, exposes: Details, expires: Date? }

pub const max_papers = 64  // The search has one bit of a word for each.
pub type Papers = List<Paper> where it.size <= max_papers

// Pakistan is five hours ahead of UTC all year.
pub fn date_in_pakistan(now: Moment) -> Date { time.date(now + 5h) }

pub spec fn is_unexpired(paper: Paper, today: Date) -> Bool {
  if paper.expires is some(last_day) { today <= last_day } else { true }
}

// A paper gives away what it proves, as well as its details.
pub spec fn has_label(paper: Paper, label: Detail) -> Bool {
  paper.exposes.has(label) or any fact in paper.proves { Str(fact) == Str(label) }
}

pub spec fn keeps_private(paper: Paper, private_details: [Detail]) -> Bool {
  every detail in private_details { not has_label(paper, detail) }
}

pub fn Paper.has_expired(self, today: Date) -> Bool {
  claim result == not is_unexpired(self, today)

  @expires is some(last_day) and last_day < today
}

pub fn Paper.carries(self, label: Detail) -> Bool {
  claim result == has_label(self, label)

  @exposes.has(label) or @proves.any(fact => Str(fact) == Str(label))
}

pub fn Paper.is_withheld_by(self, private_details: [Detail]) -> Bool {
  claim result == not keeps_private(self, private_details)

  private_details.any(detail => @carries(detail))
}

pub fn Paper.may_be_shared(self, private_details: [Detail], today: Date) -> Bool {
  claim result == (is_unexpired(self, today) and keeps_private(self, private_details))

  not @has_expired(today) and not @is_withheld_by(private_details)
}
