// Copies the chunks of a WebP that are needed to show it (RFC 9649).
import cursor { Cursor }
import ./broken { Broken }
import ./exif

// These are among the flags of an extended file's header.
const icc_flag: u8 = 0x20
const alpha_flag: u8 = 0x10
const exif_flag: u8 = 0x08
const animation_flag: u8 = 0x02

data Chunk { name: Str, body: [u8] }

pub fn has_signature(file: [u8]) -> Bool {
  file is ['R', 'I', 'F', 'F', _, _, _, _, 'W', 'E', 'B', 'P', ..]
}

pub fn clean(file: [u8]) -> List<u8> {
  require has_signature(file)

  var outer = cursor.new(file)
  var input = cursor.new(read_chunk(edit outer).body)
  var out = copy input.bytes(4)
  first = read_chunk(edit input)
  if first.name == "VP8X" {
    put_extended(edit out, first.body, edit input)
  } else {
    // In a simple file, viewers ignore whatever follows the pixels.
    broken.unless(has_pixels(first))
    put_chunk(edit out, first.name, first.body)
    while not input.is_at_end() { _ = read_chunk(edit input) }
  }

  concat(["RIFF", u32(out.size).le_bytes(), out])
}

fn put_extended(edit out: List<u8>, header: [u8], edit input: Cursor) {
  broken.unless(header.size == 10)
  var flags = header[0] & (icc_flag | alpha_flag | animation_flag)
  flags_at = out.size + 8
  put_chunk(edit out, "VP8X", concat([[0, 0, 0, 0], header[4..]]))

  var still = Stage.empty, has_animation = false, has_frames = false, has_exif = false
  while not input.is_at_end() {
    chunk = read_chunk(edit input)
    match chunk.name {
      "VP8X" => fail Broken {}
      "ICCP" => put_chunk(edit out, chunk.name, chunk.body)
      "ANIM" => {
        broken.unless(chunk.body.size == 6)
        has_animation = true
        put_chunk(edit out, chunk.name, chunk.body)
      }
      "ANMF" => {
        broken.unless(has_animation)
        has_frames = true
        put_chunk(edit out, chunk.name, clean_frame(chunk.body))
      }
      "EXIF" if not has_exif => {
        has_exif = true
        if exif.clean(chunk.body) is some(block) {
          flags |= header[0] & exif_flag
          put_chunk(edit out, chunk.name, block)
        }
      }
      else => put_if_image(edit out, chunk, edit still)
    }
  }

  // Viewers show either the frames or the still image, so having both would hide one.
  is_animated = (flags & animation_flag) != 0
  broken.unless(has_frames == is_animated and still == if is_animated { :empty } else { :whole })
  out[flags_at] = flags
}

// A frame has its place and its duration, and then chunks of its own.
fn clean_frame(frame: [u8]) -> List<u8> {
  var input = cursor.new(frame), stage = Stage.empty
  var out = copy input.bytes(16)
  while not input.is_at_end() { put_if_image(edit out, read_chunk(edit input), edit stage) }
  broken.unless(stage is :whole)
  out
}

// How much of one image has been read. Its transparency may come first, in a chunk of its own.
type Stage = empty | has_alpha | whole

fn put_if_image(edit out: List<u8>, chunk: Chunk, edit stage: Stage) {
  stage = match (chunk.name, stage) {
    ("ALPH", :empty) => :has_alpha
    ("VP8 " | "VP8L", :empty | :has_alpha) if has_pixels(chunk) => :whole
    ("ALPH" | "VP8 " | "VP8L", _) => fail Broken {}
    else => return
  }

  put_chunk(edit out, chunk.name, chunk.body)
}

// The chunk starts as a lossy or a lossless image does, and has more than that header.
fn has_pixels(chunk: Chunk) -> Bool {
  match chunk.name {
    "VP8 " => chunk.body is [_, _, _, 0x9d, 0x01, 0x2a, _, _, _, _, _, ..]
    "VP8L" => chunk.body is [0x2f, _, _, _, _, _, ..]
    else => false
  }
}

// A chunk of an odd size is followed by a byte of padding.
fn read_chunk(edit input: Cursor) -> Chunk {
  name = input.bytes(4).utf8() else fail Broken {}
  body = input.bytes(Int(input.le32()))
  _ = input.bytes(body.size % 2)
  Chunk { name, body }
}

fn put_chunk(edit out: List<u8>, name: Str, body: [u8]) {
  out.extend(name)
  out.put_le32(u32(body.size))
  out.extend(body)
  if body.size % 2 == 1 { out.push(0) }
}
