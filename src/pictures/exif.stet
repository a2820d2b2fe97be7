// Exif is where a camera puts its position, a thumbnail and more. Only the orientation is needed to
// show the picture.
import cursor { ByteOrder }

// A JPEG has this before its Exif block, and some writers put it in other formats too.
pub const prefix: [u8] = ['E', 'x', 'i', 'f', 0, 0]

const orientation_tag = 0x112
const short_type = 3
const long_type = 4

// Returns a new block that turns the picture as `block` does, or none if that doesn't turn it.
// Viewers ignore a block that they can't read, and so does this.
pub fn clean(block: [u8]) -> List<u8>? {
  orientation = try (orientation_in(block.strip_prefix(prefix) else block) catch _ { none })
  if orientation is not 2..=8 { return none }

  concat([
    ['M', 'M', 0, 42, 0, 0, 0, 8],  // The header, which says that the directory comes next.
    [0, 1],                         // The directory has one entry, which has one value.
    u16(orientation_tag).be_bytes(),
    [0, short_type, 0, 0, 0, 1],
    [0, u8(orientation), 0, 0],
    [0, 0, 0, 0],  // No directory follows.
  ])
}

fn orientation_in(block: [u8]) -> u32? {
  var header = cursor.new(block)
  order: ByteOrder = match header.be32() {
    0x4d4d002a => :big
    0x49492a00 => :little
    else => return none
  }

  var directory = cursor.new(block)
  _ = directory.bytes(Int(header.u32(order)))
  for _ in 0..Int(directory.u16(order)) {
    var entry = cursor.new(directory.bytes(12))
    if entry.u16(order) != orientation_tag { continue }
    (value_type, count) = (entry.u16(order), entry.u32(order))
    if count == 1 and value_type == short_type { return u32(entry.u16(order)) }
    if count == 1 and value_type == long_type { return entry.u32(order) }
  }

  none
}
