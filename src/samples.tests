// Tiny pictures for tests, and the notes that cameras and editors add to them. The compressed data
// was made by real encoders.
import codec

pub fn hex(digits: Str) -> List<u8> { codec.from_hex(digits) else panic("that's hex") }

// Every note has this text in it, or in its thumbnail.
pub const secret = "33.6844N 73.0479E"

pub fn segment(marker: u8, body: [u8]) -> List<u8> {
  concat([[0xff, marker], u16(body.size + 2).be_bytes(), body])
}

// A progressive JPEG of 16 by 8 pixels, with a color profile. Its two scans have restart markers,
// and the first has an escaped 0xff.
pub fn jpeg_parts() -> List<List<u8>> {
  [
    segment(0xe0, hex("4a46494600010100000100010000")),
    segment(0xe2, concat(["ICC_PROFILE", [0, 1, 1], "profile"])),
    segment(0xee, concat(["Adobe", hex("00640000000000")])),
    segment(0xdb, concat([[0], List.filled(64, u8(8))])),
    segment(0xc2, hex("080008001001011100")),
    segment(0xc4, hex("00010100000000000000000000000000000507")),
    segment(0xdd, [0, 1]),
    segment(0xda, hex("010100000000")) + hex("bfff00ffd023"),
    segment(0xc4, hex("100002030000000000000000000000000000074382c1")),
    segment(0xda, hex("010100013f00")) + hex("3fffd05dc15c3f"),
  ]
}

pub fn jpeg_of(parts: [List<u8>]) -> List<u8> {
  concat([[0xff, 0xd8], parts.join([]), [0xff, 0xd9]])
}

pub fn thumbnail() -> List<u8> { jpeg_of([segment(0xfe, secret)] + jpeg_parts()) }

pub type Orientation = u8 where 1 <= it <= 8

// A phone's Exif, with the lowest byte of each number first.
pub fn camera_exif(orientation: Orientation) -> List<u8> {
  var block = hex("49492a0008000000")
  block.put_le16(3)
  put_entry(edit block, tag: 0x10f, kind: 2, count: 4, value: 0x434241)  // the maker, "ABC"
  put_entry(edit block, tag: 0x112, kind: 3, count: 1, value: orientation)
  put_entry(edit block, tag: 0x8825, kind: 4, count: 1, value: 50)  // where the position is
  block.put_le32(68)  // where the thumbnail is described

  block.put_le16(1)
  put_entry(edit block, tag: 0x1c, kind: 7, count: u32(secret.size), value: 98)
  block.put_le32(0)

  block.put_le16(2)
  put_entry(edit block, tag: 0x201, kind: 4, count: 1, value: u32(98 + secret.size))
  put_entry(edit block, tag: 0x202, kind: 4, count: 1, value: u32(thumbnail().size))
  block.put_le32(0)
  concat([block, secret, thumbnail()])
}

fn put_entry(edit block: List<u8>, tag: u16, kind: u16, count: u32, value: u32) {
  block.put_le16(tag)
  block.put_le16(kind)
  block.put_le32(count)
  block.put_le32(value)
}

// An Exif block that says which way up a picture is, and nothing else.
pub fn bare_exif(orientation: Orientation) -> List<u8> {
  concat([hex("4d4d002a000000080001011200030000000100"), [orientation], hex("000000000000")])
}

pub fn exif_segment(block: [u8]) -> List<u8> { segment(0xe1, concat(["Exif", [0, 0], block])) }

pub fn xmp_segment() -> List<u8> {
  segment(0xe1, concat(["http://ns.adobe.com/xap/1.0/", [0], "<x:xmpmeta>{secret}</x:xmpmeta>"]))
}
