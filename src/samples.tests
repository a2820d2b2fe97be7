// Tiny pictures for tests, and the notes that cameras and editors add to them. The compressed data
// was made by real encoders.
import codec
import crc

pub fn hex(digits: Str) -> List<u8> { codec.from_hex(digits) else panic("that's hex") }

// Every note has this text in it, or in its thumbnail.
pub const secret = "33.6844N 73.0479E"

pub fn segment(marker: u8, body: [u8]) -> List<u8> {
  concat([[0xff, marker], u16(body.size + 2).be_bytes(), body])
}

// A progressive JPEG of 16 by 8 pixels, with a color profile. Its two scans have restart markers,
// and the first has an escaped 0xff.
pub fn jpeg_parts() -> List<List<u8>> {
  [
    segment(0xe0, hex("4a46494600010100000100010000")),
    segment(0xe2, concat(["ICC_PROFILE", [0, 1, 1], "profile"])),
    segment(0xee, concat(["Adobe", hex("00640000000000")])),
    segment(0xdb, concat([[0], List.filled(64, u8(8))])),
    segment(0xc2, hex("080008001001011100")),
    segment(0xc4, hex("00010100000000000000000000000000000507")),
    segment(0xdd, [0, 1]),
    segment(0xda, hex("010100000000")) + hex("bfff00ffd023"),
    segment(0xc4, hex("100002030000000000000000000000000000074382c1")),
    segment(0xda, hex("010100013f00")) + hex("3fffd05dc15c3f"),
  ]
}

pub fn jpeg_of(parts: [List<u8>]) -> List<u8> {
  concat([[0xff, 0xd8], parts.join([]), [0xff, 0xd9]])
}

pub fn thumbnail() -> List<u8> { jpeg_of([segment(0xfe, secret)] + jpeg_parts()) }

pub type Orientation = u8 where 1 <= it <= 8

// A phone's Exif, with the lowest byte of each number first.
pub fn camera_exif(orientation: Orientation) -> List<u8> {
  var block = hex("49492a0008000000")
  block.put_le16(3)
  put_entry(edit block, tag: 0x10f, kind: 2, count: 4, value: 0x434241)  // the maker, "ABC"
  put_entry(edit block, tag: 0x112, kind: 3, count: 1, value: orientation)
  put_entry(edit block, tag: 0x8825, kind: 4, count: 1, value: 50)  // where the position is
  block.put_le32(68)  // where the thumbnail is described

  block.put_le16(1)
  put_entry(edit block, tag: 0x1c, kind: 7, count: u32(secret.size), value: 98)
  block.put_le32(0)

  block.put_le16(2)
  put_entry(edit block, tag: 0x201, kind: 4, count: 1, value: u32(98 + secret.size))
  put_entry(edit block, tag: 0x202, kind: 4, count: 1, value: u32(thumbnail().size))
  block.put_le32(0)
  concat([block, secret, thumbnail()])
}

fn put_entry(edit block: List<u8>, tag: u16, kind: u16, count: u32, value: u32) {
  block.put_le16(tag)
  block.put_le16(kind)
  block.put_le32(count)
  block.put_le32(value)
}

// An Exif block that says which way up a picture is, and nothing else.
pub fn bare_exif(orientation: Orientation) -> List<u8> {
  concat([hex("4d4d002a000000080001011200030000000100"), [orientation], hex("000000000000")])
}

pub fn exif_segment(block: [u8]) -> List<u8> { segment(0xe1, concat(["Exif", [0, 0], block])) }

pub fn xmp_segment() -> List<u8> {
  segment(0xe1, concat(["http://ns.adobe.com/xap/1.0/", [0], "<x:xmpmeta>{secret}</x:xmpmeta>"]))
}

pub fn png_chunk(name: Str, body: [u8]) -> List<u8> {
  named = concat([name, body])
  concat([u32(body.size).be_bytes(), named, crc.crc32(0, named).be_bytes()])
}

// An animated PNG of 2 by 1 pixels, with a palette, transparency and a color profile.
pub fn png_parts() -> List<List<u8>> {
  frame = hex("000000020000000100000000000000000001000a0000")
  pixels = hex("789c636060040000040002")
  [
    png_chunk("IHDR", hex("00000002000000010803000000")),
    png_chunk("gAMA", hex("0000b18f")),
    png_chunk("iCCP", concat(["icc", hex("0000789c2b28ca4fcbcc4905000bfe02f2")])),
    png_chunk("pHYs", hex("000000010000000200")),
    png_chunk("PLTE", hex("ff00000000ff")),
    png_chunk("tRNS", hex("ff80")),
    png_chunk("acTL", hex("0000000200000000")),
    png_chunk("fcTL", hex("00000000") + frame),
    png_chunk("IDAT", pixels[..4]) + png_chunk("IDAT", pixels[4..]),
    png_chunk("fcTL", hex("00000001") + frame),
    png_chunk("fdAT", hex("00000002") + pixels),
  ]
}

pub fn png_of(parts: [List<u8>]) -> List<u8> {
  concat([hex("89504e470d0a1a0a"), parts.join([]), png_chunk("IEND", [])])
}

pub fn webp_chunk(name: Str, body: [u8]) -> List<u8> {
  concat([name, u32(body.size).le_bytes(), body, List.filled(body.size % 2, u8(0))])
}

// These two are each 2 by 1 pixels, one of which is half transparent.
pub fn lossless_webp() -> List<u8> {
  webp_chunk("VP8L", hex("2f010000100f10fb3fff0ffc8f0a1588e87f00"))
}

pub fn lossy_webp() -> List<List<u8>> {
  pixels = "d001009d012a0200010002c04c25a00274010efe03c80000fef5f340b43cf07ff2cfffd96ffb2de10000"
  [webp_chunk("ALPH", hex("00ff80")), webp_chunk("VP8 ", hex(pixels))]
}

pub fn webp_frame(parts: [List<u8>]) -> List<u8> {
  webp_chunk("ANMF", hex("00000000000001000000000064000000") + parts.join([]))
}

pub fn webp_of(parts: [List<u8>]) -> List<u8> {
  webp_chunk("RIFF", concat(["WEBP", parts.join([])]))
}

// This puts a header before the parts, with the flags that they call for.
pub fn extended_webp_of(parts: [List<u8>]) -> List<u8> {
  var flags: u8 = 0x10
  for (name, flag) in [("ICCP", 0x20), ("EXIF", 0x08), ("XMP ", 0x04), ("ANIM", 0x02)] {
    if parts.any(part => part.starts_with(name)) { flags |= u8(flag) }
  }

  webp_of([webp_chunk("VP8X", concat([[flags], hex("000000010000000000")]))] + parts)
}

pub type Format = jpeg | png | still_webp | animated_webp

// What's needed to show the picture. A note may follow any of these parts.
pub fn Format.parts(self) -> List<List<u8>> {
  match self {
    :jpeg => jpeg_parts()
    :png => png_parts()
    :still_webp => [webp_chunk("ICCP", "profile"), lossy_webp().join([])]
    :animated_webp => [
      webp_chunk("ANIM", hex("ffffffff0000")),
      webp_frame(lossy_webp()),
      webp_frame([lossless_webp()]),
    ]
  }
}

pub fn Format.file_of(self, parts: [List<u8>]) -> List<u8> {
  match self {
    :jpeg => jpeg_of(parts)
    :png => png_of(parts)
    :still_webp | :animated_webp => extended_webp_of(parts)
  }
}

fn Format.exif(self, block: [u8]) -> List<u8> {
  match self {
    :jpeg => exif_segment(block)
    :png => png_chunk("eXIf", block)
    :still_webp | :animated_webp => webp_chunk("EXIF", block)
  }
}

// Every other kind of note, including some that no standard names.
pub fn Format.notes(self) -> List<List<u8>> {
  match self {
    :jpeg => [
      xmp_segment(),
      segment(0xfe, concat([[0xff, 0xd9], secret])),
      segment(0xe0, concat(["JFXX", [0, 0x10], thumbnail()])),
      segment(0xe2, concat(["MPF", [0], secret])),
    ] + List.filled_by(16, at => segment(u8(0xe0 + at), secret))
    :png =>
      ["tEXt", "iTXt", "zTXt", "tIME", "sPLT", "caBX", "prVW"].map(name => png_chunk(name, secret))
    :still_webp | :animated_webp => ["XMP ", "C2PA", "PSAI"].map(name => webp_chunk(name, secret))
  }
}

// `other` picks one of the format's notes, and `after` one of its parts.
pub type Note = exif(Orientation) | other(u8)
pub data Addition { note: Note, after: u8 }
pub type Additions = List<Addition> where it.size <= 8
pub data Photo { format: Format, additions: Additions, has_trailer: Bool }

// Returns the file as it was taken, and as it should be stored. Viewers go by the first Exif block.
pub fn Photo.files(self) -> (List<u8>, List<u8>) {
  (parts, notes) = (@format.parts(), @format.notes())
  var taken = List<List<u8>>(), stored = List<List<u8>>(), has_exif = false
  for at, part in parts {
    taken.push(part)
    stored.push(part)
    for addition in @additions.filter(addition => Int(addition.after) % parts.size == at) {
      match addition.note {
        :other(pick) => taken.push(notes[Int(pick) % notes.size])
        :exif(orientation) => {
          taken.push(@format.exif(camera_exif(orientation)))
          if orientation != 1 and not has_exif { stored.push(@format.exif(bare_exif(orientation))) }
          has_exif = true
        }
      }
    }
  }

  trailer = if @has_trailer { thumbnail() } else { [] }
  (@format.file_of(taken) + trailer, @format.file_of(stored))
}
