// Turns an upload into the file that's stored.
import error
import ./pictures/jpeg
import ./pictures/png
import ./pictures/webp

// A PDF as it was sent, or a picture with nothing but what's needed to show it.
pub type ScanFile { pub readonly media_type: Text, pub readonly bytes: List<u8> }

// A file's kind is known by its first bytes, whatever the request says.
pub fn clean(sent: [u8]) -> ScanFile {
  if is_pdf(sent) {
    return ScanFile { media_type: "application/pdf", bytes: copy sent }
  }

  picture = clean_picture(sent) catch _ {
    fail error.new(422, "the picture is broken or cut short", code: "bad_picture")
  }

  picture else fail error.new(415, "the file has to be a PDF, JPEG, PNG or WebP", code: "bad_type")
}

fn clean_picture(sent: [u8]) -> ScanFile? {
  if sent.starts_with(jpeg.signature) {
    ScanFile { media_type: "image/jpeg", bytes: jpeg.clean(sent) }
  } else if sent.starts_with(png.signature) {
    ScanFile { media_type: "image/png", bytes: png.clean(sent) }
  } else if webp.has_signature(sent) {
    ScanFile { media_type: "image/webp", bytes: webp.clean(sent) }
  } else {
    none
  }
}

// Some writers put a byte order mark or a little white space before the header.
fn is_pdf(sent: [u8]) -> Bool {
  start = sent.first_items(300)
  (start.strip_prefix([0xef, 0xbb, 0xbf]) else start).trim_start_chars(ascii_set(" \t\r\n"))
    .starts_with("%PDF-")
}
