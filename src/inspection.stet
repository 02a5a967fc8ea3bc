// Checks a stream against the format that it's meant to be in, and any limit on its size, a chunk
// at a time.
import ./formats { Format }

pub type ByteLimit = Int where it > 0, "has to be more than 0"

pub type Flaw = empty | wrong_opening | not_text | blank | over_limit(Int)

pub fn Flaw.description(self) -> Text {
  match self {
    :empty => "is empty"
    :wrong_opening => "has the wrong opening bytes"
    :not_text => "isn't UTF-8 text"
    :blank => "is blank"
    :over_limit(limit) => "was over the limit of {limit} bytes"
  }
}

// Whether a whole stream is what its format says.
pub spec fn fits(stream: [u8], format: Format) -> Bool {
  stream.size > 0
    and formats.opens_as(stream, format)
    and (not format.is_text or (is_clean_text(stream) and has_content(stream)))
}

spec fn is_clean_text(bytes: [u8]) -> Bool { is_utf8(bytes) and not bytes.has(0) }

spec fn has_content(text: [u8]) -> Bool {
  any point in utf8_chars(text) { not is_blank_point(point) }
}

// Unicode's white space, and the byte-order mark.
spec fn is_blank_point(point: Int) -> Bool {
  point is 9..=13 | 0x20 | 0x85 | 0xa0 | 0x1680 | 0x2000..=0x200a
    or point is 0x2028 | 0x2029 | 0x202f | 0x205f | 0x3000 | 0xfeff
}

pub type Inspector {
  pub readonly format: Format,
  pub readonly max_size: ByteLimit?,
  pub readonly flaw: Flaw? = none,  // The first that was found. Nothing that follows can clear it.
  head: List<u8> = [],              // The stream's first bytes, as far as the longest opening.
  partial_char: List<u8> = [],      // The start of a character that the last chunk cut in two.
  size: Int = 0,
  is_blank: Bool = true,
  pub readonly stream: ProofOnly<List<u8>> = proof_only([]),  // All that has been added.
  text: ProofOnly<List<u8>> = proof_only([]),  // The part of it that has passed for text.
}
  claim @flaw is not none or @size == @stream.size
  claim if @flaw is none and @max_size is some(limit) { @size <= limit }
  claim @head.is_prefix_of(@stream)
  claim @flaw is not none or @head.size == min(@stream.size, @format.opening_size())
  claim is_clean_text(@text) and (@is_blank or has_content(@text))
  claim if @format.is_text and @flaw is none { @stream == @text + @partial_char }

pub fn Inspector.new(format: Format, max_size: ByteLimit? = none) -> Inspector {
  Inspector { format, max_size }
}

// Whether enough has arrived to show that the stream begins as it should.
pub fn Inspector.has_good_opening(self) -> Bool { @format.can_begin_with(@head) }

// Looks at the next chunk, and returns the flaw that the stream has shown so far, if any.
pub fn Inspector.add(edit self, chunk: [u8]) -> Flaw? {
  claim @stream == old @stream + chunk and @format == old @format and @max_size == old @max_size
  claim result == @flaw and (old @flaw is none or @flaw == old @flaw)

  @stream = proof_only(@stream + chunk)
  if @flaw is not none { return @flaw }

  // What's past the limit isn't looked at, so the flaw doesn't depend on where the chunks end.
  allowed = if @max_size is some(limit) { chunk.first_items(limit - @size) } else { chunk }
  @size += allowed.size

  opening_size = @format.opening_size()
  @head.extend(allowed.first_items(opening_size - @head.size))
  if @head.size == opening_size and not @format.can_begin_with(@head) {
    @flaw = :wrong_opening
  } else if @format.is_text {
    bytes = concat([@partial_char, allowed])
    if clean_text(bytes.trim_partial_char()) is some(text) {
      @is_blank = @is_blank and is_all_blank(text)
      @text = proof_only(@text + text)
      @partial_char = bytes[text.size..]
    } else {
      @flaw = :not_text
    }
  }

  if @flaw is none and allowed.size < chunk.size { @flaw = :over_limit(@size) }
  @flaw
}

// UTF-16 and many binary formats pass for UTF-8, apart from their zero bytes.
pub fn clean_text(bytes: [u8]) -> Str? {
  text = try bytes.utf8()
  if text.has('\0') { none } else { text }
}

fn is_all_blank(text: Str) -> Bool {
  claim result or has_content(text)

  for char in text.chars {
    invariant not has_content(_rest) or has_content(text)

    if not char.is_space() and char != '\u{feff}' { return false }
  }

  true
}

// Returns the flaw that the stream has if it ends here.
pub fn Inspector.flaw_at_end(self) -> Flaw? {
  claim if result is none { fits(@stream, @format) }
  claim if result is none and @max_size is some(limit) { @stream.size <= limit }
  claim @flaw is none or result == @flaw

  if @flaw is not none { return @flaw }
  if @size == 0 { return :empty }
  if not @has_good_opening() { return :wrong_opening }
  if not @partial_char.is_empty() { return :not_text }

  // A converter that's given a scanned page often reports success, and writes only page breaks.
  if @format.is_text and @is_blank { :blank } else { none }
}
