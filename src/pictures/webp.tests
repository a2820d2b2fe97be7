import /src/samples {
  Format, Photo, camera_exif, extended_webp_of, lossless_webp, lossy_webp, secret, webp_chunk,
  webp_frame, webp_of,
}

test "just the picture is kept, and cleaning it again changes nothing" (photo: Photo) {
  (taken, stored) = Photo { ..photo, format: each(Format.still_webp, :animated_webp) }.files()
  expect clean(taken) == stored and clean(stored) == stored
}

test "a simple file keeps just its pixels" {
  pixels = each(lossless_webp(), lossy_webp()[1])
  expect clean(webp_of([pixels, webp_chunk("EXIF", camera_exif(6))])) == webp_of([pixels])
}

test "a note inside a frame is removed" {
  parts = Format.animated_webp.parts()
  frame = webp_frame([lossless_webp(), webp_chunk("XMP ", secret)])
  expect clean(extended_webp_of(parts[..2] + [frame])) == extended_webp_of(parts)
}

test "a WebP that's cut short anywhere is refused" {
  file = each(extended_webp_of(Format.still_webp.parts()), webp_of([lossless_webp()]))
  for size in 12..file.size {
    expect clean(file[..size]) fails _
    expect clean(webp_of([copy file[12..size]])) fails _  // Its own size has been put right.
  }
}

test "a WebP whose structure is broken is refused" {
  (lossy, animated) = (lossy_webp(), Format.animated_webp.parts())
  faults = [
    lossy[..1],  // no pixels
    lossy.reversed(),
    lossy + [lossless_webp()],  // a second image
    animated + lossy,
    animated[..1],  // no frames
    animated[1..],  // frames of no animation
    animated + [webp_frame([])],
    [webp_chunk("ANIM", secret)] + animated[1..],
    lossy + [webp_chunk("VP8X", secret)],
    [webp_chunk("VP8 ", secret)],
    [webp_chunk("VP8L", secret)],
  ]

  for fault in faults { expect clean(extended_webp_of(fault)) fails _ }
  expect clean(webp_of([webp_chunk("EXIF", secret), lossless_webp()])) fails _
}
