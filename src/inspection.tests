const binary = Format { name: "bin", openings: [['A', none, 'C'], ['Z']] }
const plain_text = Format { name: "txt", is_text: true }
const marked_text = Format { name: "rtf", openings: [['A', 'A']], is_text: true }

fn inspect(format: Format, stream: [u8], chunk_size: Int, max_size: ByteLimit? = none) -> Flaw? {
  var inspector = Inspector(format, max_size)
  for chunk in stream.chunks(chunk_size) {
    if inspector.add(chunk) is some(flaw) { return flaw }
  }

  inspector.flaw_at_end()
}

test "a stream has to begin with one of the openings" {
  size = each(1, 2, 100)
  expect inspect(binary, each("ABC", "A\0C...", "Z"), size) is none
  expect inspect(binary, each("AB", "ABD", "error: bad file"), size) == :wrong_opening
  expect inspect(binary, "", size) == :empty
}

test "a wrong opening is found before the stream ends" {
  var inspector = Inspector(binary)
  expect inspector.add("AB") is none and not inspector.has_good_opening()
  expect inspector.add("D") == :wrong_opening
}

test "a flaw isn't cleared by what follows it" {
  var inspector = Inspector(plain_text)
  expect inspector.add("ok") is none and inspector.add([0xff]) == :not_text
  expect inspector.add("fine") == :not_text and inspector.flaw_at_end() == :not_text
}

test "text has to be UTF-8 to its end, with something in it" {
  size = each(1, 2, 3, 100)
  expect inspect(plain_text, "§ 112 — 5 µm 😀", size) is none
  expect inspect(plain_text, ['o', 'k', 0xa7, '1'], size) == :not_text
  expect inspect(plain_text, ['o', 'k', 0xc2], size) == :not_text
  expect inspect(plain_text, "o\0k\0", size) == :not_text
  expect inspect(plain_text, "\u{feff} \n\u{c}\u{c}", size) == :blank
}

test "a stream may fill its limit, and the flaw that comes first is the one that's found" {
  size = each(1, 2, 100)
  expect inspect(plain_text, "5 µm", size, max_size: 5) is none
  expect inspect(plain_text, each("5 µm.", "5 µm\0", "5 mmµ"), size, max_size: 5) == :over_limit(5)
  expect inspect(plain_text, "5\0µm.", size, max_size: 5) == :not_text
  expect inspect(binary, "ABC", size, max_size: 2) == :over_limit(2)
}

table Piece   | bytes: List<u8> {
  letter      | ['A']
  space       | [' ']
  zero        | [0]
  dash        | [0xe2, 0x80, 0x94]
  lead_byte   | [0xe2]
  second_byte | [0x80]
}

type ChunkSize = Int where 1 <= it <= 6

test "agrees with a look at the whole stream, however it's cut" (
  pieces: List<Piece>,
  chunk_size: ChunkSize,
) {
  stream = pieces.flat_map(piece => piece.bytes)
  is_good_text = stream.utf8() is some(text)
    and not stream.has(0)
    and text.chars.any(char => not char.is_space())

  expect (inspect(plain_text, stream, chunk_size) is none) == is_good_text
  expect (inspect(marked_text, stream, chunk_size) is none)
    == (is_good_text and stream.starts_with("AA"))
}
