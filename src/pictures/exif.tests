import /src/samples { bare_exif, camera_exif, hex }

test "just the orientation is kept, and only if it turns the picture" {
  orientation = samples.Orientation(u8(each(1..=8)))
  block = each(camera_exif(orientation), bare_exif(orientation))
  expected = if orientation == 1 { none } else { some(bare_exif(orientation)) }
  expect clean(block) == expected and clean(concat([prefix, block])) == expected
}

test "an orientation is read even from a block that's cut short, or has it as a long number" {
  expect clean(camera_exif(6)[..34]) == bare_exif(6)
  expect clean(hex("4d4d002a000000080001011200040000000100000006")) == bare_exif(6)
}

test "nothing is kept of a block that has no orientation to read" {
  block = each(
    "",
    "4d4d002affffffff",
    "4d4d002a00000008ffff",
    "4d4d002b000000080001011200030000000100060000",
    "4d4d002a000000080001011300030000000100060000",
    "4d4d002a000000080001011200020000000100060000",
    "4d4d002a000000080001011200030000000900060000",
    "4d4d002a000000080001011200030000000100090000",
  )
  expect clean(hex(block)) is none
}
