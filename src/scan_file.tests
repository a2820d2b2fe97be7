test "a PDF is kept as it was sent, even with white space before it" {
  sent = each("", "\r\n \t", "\u{feff}\n") + "%PDF-1.4 /Author (Sana)"
  expect clean(sent).media_type == "application/pdf" and clean(sent).bytes == sent.bytes
}

test "any other kind of file is refused" {
  expect clean(each("", "%PDF", "x%PDF-1.4", "GIF89a", "RIFF....WAVE")) fails error.Error {
    status: 415,
    ..,
  }
}
