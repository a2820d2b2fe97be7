import /src/samples { Photo, hex, jpeg_of, jpeg_parts, secret, segment, thumbnail }

test "just the picture is kept, and cleaning it again changes nothing" (photo: Photo) {
  (taken, stored) = Photo { ..photo, format: :jpeg }.files()
  expect clean(taken) == stored and clean(stored) == stored
}

test "the segments that say how to read the colors lose what follows that" {
  var parts = jpeg_parts()
  parts[0] = segment(0xe0, concat([hex("4a46494600010100000100010601"), secret, "!"]))
  parts[2] = segment(0xee, concat([parts[2][4..], secret]))
  expect clean(jpeg_of(parts)) == jpeg_of(jpeg_parts())
}

test "a marker may have fill bytes before it" {
  expect clean(jpeg_of(jpeg_parts().map(part => hex("ffff") + part))) == jpeg_of(jpeg_parts())
}

test "a JPEG that's cut short anywhere is refused, even if another follows" {
  file = jpeg_of([samples.exif_segment(samples.camera_exif(6))] + jpeg_parts())
  for size in signature.size..file.size { expect clean(file[..size]) fails _ }
  expect clean(file[..file.size - 2] + thumbnail()) fails _
}

test "a JPEG whose structure is broken is refused" {
  parts = jpeg_parts()
  faults = [
    parts[..7],                                                            // no scan
    parts[..4] + parts[5..],                                               // no frame
    parts + [parts[4]],                                                    // two frames
    parts[..7] + [parts[7][..10]],                                         // a scan with no data
    parts[..4] + [segment(0xc2, hex("080008000001011100"))] + parts[5..],  // no width
    parts[..1] + [hex("00")] + parts[1..],
    [hex("fffe0001")] + parts,
    [segment(0x02, secret)] + parts,
  ]

  for fault in faults { expect clean(jpeg_of(fault)) fails _ }
}

test "nothing can ride along in a header or a table" {
  var parts = jpeg_parts()
  at = each(3..parts.size)
  end = 2 + Int(parts[at].load_be16(2))
  parts[at] = segment(parts[at][1], concat([parts[at][4..end], secret])) + parts[at][end..]
  expect clean(jpeg_of(parts)) fails _
}
