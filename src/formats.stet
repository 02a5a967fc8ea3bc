// What a format's files look like, and which format a file is in.

// The bytes that a format's files begin with. Where one is none, any byte will do.
pub type Opening = List<u8?>

pub data Format {
  name: Text,
  openings: List<Opening> = [],  // A file has to begin with one of these, if there are any.
  is_text: Bool = false,
  extension: Text? = none,
}

// What a converter's working files in this format end with, after a period.
pub fn Format.file_extension(self) -> Str { @extension else @name }

// How many bytes it takes to tell whether a file begins as this format does.
pub fn Format.opening_size(self) -> Size {
  claim every opening in @openings { opening.size <= result }

  @openings.map(opening => opening.size).max() else 0
}

// Whether the stream begins with one of the format's openings, if it has any.
pub spec fn opens_as(stream: [u8], format: Format) -> Bool {
  format.openings.size == 0 or any opening in format.openings {
    opening.size <= stream.size and every at, expected in opening {
      if expected is some(byte) { stream[at] == byte }
    }
  }
}

fn begins_with(head: [u8], opening: Opening) -> Bool {
  opening.size <= head.size
    and every at in 0..opening.size { opening[at] is none or opening[at] == head[at] }
}

// Whether a file that begins with `head` could be in this format.
pub fn Format.can_begin_with(self, head: [u8]) -> Bool {
  claim result == opens_as(head, self)

  @openings.is_empty() or @openings.any(opening => begins_with(head, opening))
}

// How many exact bytes the best of the format's openings has in common with `head`. It's none if
// no opening matches.
fn Format.match_strength(self, head: [u8]) -> Int? {
  @openings
    .filter(opening => begins_with(head, opening))
    .map(opening => Int(opening.count(byte => byte is not none)))
    .max()
}

pub type Identity = known(Text) | ambiguous(List<Text>) | unknown

// Names the format of a file that begins with `head`. The most exact match wins, so that a format
// can be told from a container, such as zip, that it's built on.
pub fn identify(formats: [Format], head: [u8]) -> Identity {
  // A file is never taken for a format that it doesn't begin as, or that declares no opening.
  claim if result is :known(name) {
    any format in formats {
      format.name == name and format.openings.size > 0 and opens_as(head, format)
    }
  }

  claim (result is :unknown)
    == every format in formats { format.openings.size == 0 or not opens_as(head, format) }

  best = formats.filter_map(format => format.match_strength(head)).max() else return :unknown
  names = formats.filter(format => format.match_strength(head) == best).map(format => format.name)
  if names is [name] { :known(name) } else { :ambiguous(names) }
}
