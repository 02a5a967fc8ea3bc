// Each ? stands for any byte.
fn format(name: Str, openings: [Str]) -> Format {
  Format { name, openings: openings.map(text => text.bytes.map(byte => opening_byte(byte))) }
}

fn opening_byte(byte: u8) -> u8? {
  if byte == '?' { none } else { byte }
}

fn known_formats() -> List<Format> {
  [
    format("zip", ["PK"]),
    format("odt", ["PK??odt"]),
    format("html", ["<html", "<!DOCTYPE html"]),
    format("doc", ["OLE"]),
    format("xls", ["OLE"]),
    format("txt", []),
  ]
}

test "a file is identified by any of its format's openings" {
  expect identify(known_formats(), each("<html>", "<!DOCTYPE html>")) == :known("html")
}

test "the most exact opening wins, in whatever order the formats come" {
  formats = if each(true, false) { known_formats() } else { known_formats().reversed() }
  expect identify(formats, "PK12odt...") == :known("odt")
  expect identify(formats, "PK12ods...") == :known("zip")
  expect identify(formats, "PK12od") == :known("zip")
}

test "a tie isn't guessed at" {
  expect identify(known_formats(), "OLE...") == :ambiguous(["doc", "xls"])
}

test "a file that matches no opening is unknown, even if a format declares none" {
  expect identify(known_formats(), each("", "P", " PK", "Dear Sir")) == :unknown
}
