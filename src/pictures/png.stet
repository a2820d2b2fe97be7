// Copies the chunks of a PNG that are needed to show it (PNG, third edition).
import crc
import cursor { Cursor }
import ./broken { Broken }
import ./exif

pub const signature: [u8] = [0x89, 'P', 'N', 'G', 0x0d, 0x0a, 0x1a, 0x0a]

const uses_palette = 3  // This is a color type.

data Chunk { name: Str, body: [u8], whole: [u8] }

pub fn clean(file: [u8]) -> List<u8> {
  require file.starts_with(signature)

  var input = cursor.new(file), out = copy input.bytes(signature.size)
  header = read_chunk(edit input)
  broken.unless(header.name == "IHDR" and is_header(header.body))
  out.extend(header.whole)

  var lacks_palette = header.body[9] == uses_palette, has_pixels = false, has_exif = false
  var previous = header.name
  while previous != "IEND" {
    chunk = read_chunk(edit input)
    if chunk.name == "PLTE" { lacks_palette = false }
    if chunk.name == "IDAT" {
      broken.unless(not lacks_palette and (previous == "IDAT" or not has_pixels))
      has_pixels = true
    }

    if allowed_sizes(chunk.name) is some((least, most)) {
      broken.unless(least <= chunk.body.size <= most)
      out.extend(chunk.whole)
    } else if chunk.name == "eXIf" and not has_exif {
      has_exif = true
      if exif.clean(chunk.body) is some(block) { put_chunk(edit out, chunk.name, block) }
    } else {
      // A capital says that the picture can't be shown without this chunk.
      broken.unless(chunk.name[0] is 'a'..='z')
    }

    previous = chunk.name
  }

  broken.unless(has_pixels)
  out
}

const max_size = 0x7fff_ffff

// The chunks that are copied whole, with the least and the most bytes that each may have.
table allowed_sizes(name: Str) -> (Int, Int)? {
  // The pixels, and an animation's frames.
  "IDAT" => (0, max_size)
  "PLTE" => (3, 768)
  "tRNS" => (0, 256)
  "acTL" => (8, 8)
  "fcTL" => (26, 26)
  "fdAT" => (4, max_size)
  "IEND" => (0, 0)
  // Their colors, background and shape.
  "cHRM" => (32, 32)
  "cICP" => (4, 4)
  "cLLI" => (8, 8)
  "gAMA" => (4, 4)
  "iCCP" => (3, max_size)
  "mDCV" => (24, 24)
  "sBIT" => (1, 4)
  "sRGB" => (1, 1)
  "bKGD" => (1, 6)
  "pHYs" => (9, 9)
  else   => none
}

// It has a width, a height, a depth, a color type and the three methods of its compression.
fn is_header(body: [u8]) -> Bool {
  body is [_, _, _, _, _, _, _, _, 1 | 2 | 4 | 8 | 16, 0 | 2 | 3 | 4 | 6, 0, 0, 0 | 1]
    and body.be32(0) != 0
    and body.be32(4) != 0
}

fn read_chunk(edit input: Cursor) -> Chunk {
  size = Int(input.rest.be32(0) else fail Broken {})
  whole = input.bytes(size + 12)
  broken.unless(whole.be32(size + 8) == crc.crc32(0, whole[4..size + 8]))
  Chunk { name: whole[4..8].utf8() else fail Broken {}, body: whole[8..size + 8], whole }
}

fn put_chunk(edit out: List<u8>, name: Str, body: [u8]) {
  named = concat([name, body])
  out.put_be32(u32(body.size))
  out.extend(named)
  out.put_be32(crc.crc32(0, named))
}
