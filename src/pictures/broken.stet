// The failure for a picture whose structure is wrong. One that's cut short may fail with a
// `cursor.Error` instead.
pub data Broken {}

pub fn unless(is_sound: Bool) {
  if not is_sound { fail Broken {} }
}
