// Copies the segments of a JPEG that are needed to show it (ITU-T T.81, annex B).
import cursor { Cursor }
import ./broken { Broken }
import ./exif

pub const signature: [u8] = [0xff, 0xd8, 0xff]

const huffman_tables = 0xc4
const arithmetic_conditions = 0xcc
const end_of_image = 0xd9
const start_of_scan = 0xda
const quantization_tables = 0xdb
const line_count = 0xdc
const restart_interval = 0xdd
const app0 = 0xe0
const app1 = 0xe1
const app2 = 0xe2
const app14 = 0xee

pub fn clean(file: [u8]) -> List<u8> {
  require file.starts_with(signature)

  var input = cursor.new(file), out = copy input.bytes(2)
  var has_frame = false, has_scan = false, has_exif = false
  loop {
    marker = read_marker(edit input)
    if marker == end_of_image { break }
    body = input.bytes(Int(input.be16()) - 2)
    match marker {
      // Each of these starts a frame.
      0xc0..=0xc3 | 0xc5..=0xc7 | 0xc9..=0xcb | 0xcd..=0xcf => {
        broken.unless(not has_frame and is_frame_header(body))
        has_frame = true
        put_segment(edit out, marker, body)
      }
      jpeg.start_of_scan => {
        broken.unless(has_frame and body.get(0) is some(count) and lists(body, 4, count, 2))
        has_scan = true
        put_segment(edit out, marker, body)
        out.extend(read_compressed_data(edit input))
      }
      jpeg.huffman_tables | jpeg.quantization_tables | jpeg.arithmetic_conditions | jpeg.line_count
          | jpeg.restart_interval => {
        check_tables(marker, body)
        put_segment(edit out, marker, body)
      }
      // Viewers go by the first Exif block.
      jpeg.app1 if body.starts_with("Exif\0") and body.size >= 6 and not has_exif => {
        has_exif = true
        if exif.clean(body[6..]) is some(block) {
          put_segment(edit out, marker, concat([exif.prefix, block]))
        }
      }
      0xe0..=0xfe => put_color_hints(edit out, marker, body)
      else => fail Broken {}
    }
  }

  broken.unless(has_scan)
  out.extend([0xff, end_of_image])
  out
}

// Applications' segments and comments are left out, but for what says how to read the colors.
fn put_color_hints(edit out: List<u8>, marker: u8, body: [u8]) {
  if marker == app0 and body.starts_with("JFIF\0") and body.size >= 14 {
    put_segment(edit out, marker, concat([body[..12], [0, 0]]))  // Its thumbnail is now 0 by 0.
  } else if marker == app2 and body.starts_with("ICC_PROFILE\0") {
    put_segment(edit out, marker, body)
  } else if marker == app14 and body.starts_with("Adobe") and body.size >= 12 {
    put_segment(edit out, marker, body[..12])
  }
}

fn put_segment(edit out: List<u8>, marker: u8, body: [u8]) {
  out.extend([0xff, marker])
  out.put_be16(u16(body.size + 2))
  out.extend(body)
}

// A marker is a byte that follows one or more of 0xff.
fn read_marker(edit input: Cursor) -> u8 {
  broken.unless(input.u8() == 0xff)
  loop {
    byte = input.u8()
    if byte != 0xff { return byte }
  }
}

// It runs up to the next marker, other than a restart or the 0 that escapes a 0xff of its own.
fn read_compressed_data(edit input: Cursor) -> [u8] {
  var ahead = cursor.new(input.rest)
  loop {
    _ = ahead.bytes(ahead.rest.find_or_end(0xff))
    size = ahead.position()
    if read_marker(edit ahead) is not 0 | 0xd0..=0xd7 {
      broken.unless(size > 0)
      return input.bytes(size)
    }
  }
}

// The height may be 0, since a later segment can give it.
fn is_frame_header(body: [u8]) -> Bool {
  body.be16(3) != 0 and body.get(5) is some(count) and lists(body, 6, count, 3)
}

// The header has room for just its fixed fields and `count` color components.
fn lists(header: [u8], fixed_size: u8, count: u8, component_size: u8) -> Bool {
  count > 0 and header.size == Int(fixed_size) + Int(count) * Int(component_size)
}

// These segments are copied whole, so their tables have to fill them exactly.
fn check_tables(marker: u8, body: [u8]) {
  if marker is jpeg.line_count | jpeg.restart_interval { return broken.unless(body.size == 2) }
  var input = cursor.new(body)
  while not input.is_at_end() {
    id = input.u8()
    broken.unless(id is 0x00..=0x03 | 0x10..=0x13)
    size = match marker {
      jpeg.huffman_tables => input.bytes(16).sum(count => Int(count))
      jpeg.quantization_tables => if id < 0x10 { 64 } else { 128 }
      else => 1
    }

    _ = input.bytes(size)
  }
}
