// Checks a stream against the format that it's meant to be in, a chunk at a time.
import ./formats { Format }

pub table Flaw  | description: Str {
  empty         | "is empty"
  wrong_opening | "has the wrong opening bytes"
  not_text      | "isn't UTF-8 text"
  blank         | "is blank"
}

pub type Inspector {
  format: Format,
  head: List<u8> = [],          // The stream's first bytes, as far as the longest opening.
  partial_char: List<u8> = [],  // The start of a character that the last chunk cut in two.
  is_empty: Bool = true,
  is_blank: Bool = true,
}

pub fn Inspector.new(format: Format) -> Inspector { Inspector { format } }

// Whether enough has arrived to show that the stream begins as it should.
pub fn Inspector.has_good_opening(self) -> Bool { @format.can_begin_with(@head) }

// Looks at the next chunk, and returns the flaw that it shows, if any.
pub fn Inspector.add(edit self, chunk: [u8]) -> Flaw? {
  if not chunk.is_empty() { @is_empty = false }

  opening_size = @format.opening_size()
  @head.extend(chunk.first_items(opening_size - @head.size))
  if @head.size == opening_size and not @has_good_opening() { return :wrong_opening }

  if @format.is_text { @add_text(chunk) } else { none }
}

fn Inspector.add_text(edit self, chunk: [u8]) -> Flaw? {
  bytes = concat([@partial_char, chunk])
  text = bytes.trim_partial_char().utf8() else return :not_text

  // UTF-16 and many binary formats pass for UTF-8, apart from their zero bytes.
  if text.has('\0') { return :not_text }

  @is_blank = @is_blank and text.chars.all(char => char.is_space() or char == '\u{feff}')
  @partial_char = bytes[text.size..]
  none
}

// Returns the flaw that the stream has if it ends here, supposing that `add` found none.
pub fn Inspector.flaw_at_end(self) -> Flaw? {
  if @is_empty { return :empty }
  if not @has_good_opening() { return :wrong_opening }
  if not @partial_char.is_empty() { return :not_text }

  // A converter that's given a scanned page often reports success, and writes only page breaks.
  if @format.is_text and @is_blank { :blank } else { none }
}
