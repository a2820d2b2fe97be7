// What's stored of an uploaded picture.
import server/scenarios
import ../samples
import ../scenes {
  add_family, add_person, add_widow, describe_photo, log_in, turned_photo, with_server,
}

test "a photo reaches staff and donors the same way up, and without its camera's notes"
    with scenarios {
  with_server(() => {
    (sana, donor) = (add_person("sana", "caseworker").client, add_person("relief", "donor"))
    widow = add_widow(sana)
    widow.add_usual_papers()
    (photo, file) = describe_photo(sana, widow.family)
    parts = samples.jpeg_parts()
    taken = samples.jpeg_of(
      [samples.exif_segment(samples.camera_exif(6)), samples.xmp_segment()]
        + parts[..8]
        + [samples.segment(0xfe, samples.secret)]
        + parts[8..]
    ) + samples.thumbnail()
    expect sana.call_with_bytes("PUT", file, taken).status() == 204

    path = "/shares/{widow.share(donor, ["residence"])}/papers/{photo}"
    sent = donor.client.get(path)
    expect not sent.bytes().contains(samples.secret)
    expect sent.bytes() == samples.jpeg_of([samples.exif_segment(samples.bare_exif(6))] + parts)
    expect sent.header("content-type") == "image/jpeg" and sana.get(file).bytes() == sent.bytes()
    expect scenarios.count_writes_containing(samples.secret) == 0

    resuming =
      donor.client.with_header("if-range", sent.header("etag")).with_header("range", "bytes=100-")
    expect resuming.get(path).bytes() == sent.bytes()[100..]
  })
}

test "whatever was added to a picture, just the picture is stored" (photo: samples.Photo)
    with scenarios {
  with_server(() => {
    admin = log_in("admin")
    (_, file) = describe_photo(admin, add_family(admin, "Bibi"))
    (taken, stored) = photo.files()
    expect admin.call_with_bytes("PUT", file, taken).status() == 204
    expect admin.get(file).bytes() == stored
    expect scenarios.count_writes_containing(samples.secret) == 0
  })
}

test "a PNG and a WebP come back without their notes" with scenarios {
  with_server(() => {
    admin = log_in("admin")
    (family, exif, secret) = (add_family(admin, "Bibi"), samples.camera_exif(1), samples.secret)
    png_notes: List<List<u8>> = [
      samples.png_chunk("eXIf", exif),
      samples.png_chunk("tEXt", "Comment\0{secret}"),
      samples.png_chunk("iTXt", "Comment\0\0\0\0\0{secret}"),
    ]

    webp_notes: List<List<u8>> = [
      samples.webp_chunk("EXIF", exif),
      samples.webp_chunk("XMP ", secret),
    ]
    for (format, notes, media_type) in [
      (samples.Format.png, png_notes, "image/png"),
      (samples.Format.still_webp, webp_notes, "image/webp"),
    ] {
      (_, file) = describe_photo(admin, family)
      taken = format.file_of(format.parts() + notes)
      expect admin.call_with_bytes("PUT", file, taken).status() == 204
      expect admin.get(file).bytes() == format.file_of(format.parts())
      expect admin.get(file).header("content-type") == media_type
    }
  })
}

test "a broken picture is refused, and its paper still awaits a file" with scenarios {
  with_server(() => {
    (sana, omar) =
      (add_person("sana", "caseworker").client, add_person("omar", "caseworker").client)
    family = add_family(sana, "Bibi")
    (_, file) = describe_photo(sana, family)
    (keyed, half) = (sana.with_header("idempotency-key", "k"), turned_photo()[..190])
    expect omar.call_with_bytes("PUT", file, half).status() == 404
    refused = keyed.call_with_bytes("PUT", file, half)
    expect refused.status() == 422 and refused.text_at("error") == "bad_picture"
    expect sana.get("{family}/papers").json_at("papers.0.has_file") == "false"
    expect scenarios.count_writes_containing(samples.secret) == 0

    expect keyed.with_slow_body(5m)
        .with_timeout(10m)
        .call_with_bytes("PUT", file, turned_photo())
        .status()
      == 204
    expect sana.call_with_bytes("PUT", file, half).text_at("error") == "has_file"
  })
}
