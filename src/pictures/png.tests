import /src/samples { Photo, hex, png_chunk, png_of, png_parts, secret }

test "just the picture is kept, and cleaning it again changes nothing" (photo: Photo) {
  (taken, stored) = Photo { ..photo, format: :png }.files()
  expect clean(taken) == stored and clean(stored) == stored
}

test "what says how to show the colors is kept, unless more rides along in it" {
  (name, size) = each(
    ("cHRM", 32),
    ("cICP", 4),
    ("cLLI", 8),
    ("mDCV", 24),
    ("sBIT", 3),
    ("sRGB", 1),
    ("bKGD", 1),
  )

  (parts, body) = (png_parts(), List.filled(size, u8(1)))
  file = png_of(parts[..1] + [png_chunk(name, body)] + parts[1..])
  expect clean(file) == file
  expect clean(png_of(parts[..1] + [png_chunk(name, concat([body, secret]))] + parts[1..])) fails _
}

test "a PNG that's cut short or damaged anywhere is refused" {
  file = png_of(png_parts() + [png_chunk("tEXt", secret)])
  for at in signature.size..file.size {
    var damaged = copy file
    damaged[at] ^= 1
    expect clean(file[..at]) fails _
    expect clean(damaged) fails _
  }
}

test "a PNG whose structure is broken is refused" {
  parts = png_parts()
  faults = [
    parts[1..],                                                           // no header
    parts[..1] + parts,                                                   // two headers
    [png_chunk("IHDR", hex("00000000000000010803000000"))] + parts[1..],  // no width
    parts[..4] + parts[5..],                                              // no palette
    parts[..8],                                                           // no pixels
    parts + [parts[8]],                                                   // pixels in two places
    parts + [png_chunk("NOTE", secret)],
    parts + [png_chunk("IEND", secret)],
  ]

  for fault in faults { expect clean(png_of(fault)) fails _ }
}
