test "past 256 private details a new mark is refused, and none is lost" {
  var family = Family { name: "Bibi", caseworker: "sana" }
  for at in 0..256 { family.mark_private(Detail("detail_{at}")) }
  family.mark_private("detail_0")
  expect family.mark_private("one_more") fails error.Error { status: 409, .. }
  expect family.private_details.size == 256
}
