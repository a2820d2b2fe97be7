// A family that the fund supports.

pub type Title = Text where 1 <= it.char_count() <= 200

// `name` is for the fund's own staff, and is never sent to a donor.
pub data Family { name: Title, caseworker: Text }
