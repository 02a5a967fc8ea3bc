// The marks in a converter's arguments that stand for its working files.

pub table Placeholder | text: Str {
  input               | "\{in}"
  output              | "\{out}"
  output_folder       | "\{outdir}"
}

pub fn Placeholder.is_in(self, words: [Text]) -> Bool { words.any(word => word.contains(@text)) }

// The absolute paths that the placeholders become.
pub data Paths { input: Text, output: Text, output_folder: Text }

fn Paths.of(self, placeholder: Placeholder) -> Str {
  match placeholder {
    :input => @input
    :output => @output
    :output_folder => @output_folder
  }
}

// It takes one pass, since a path may itself have what looks like a placeholder.
pub fn Paths.fill_in(self, word: Str) -> Text {
  var filled = "", rest = word
  while rest.find('{') is some(at) {
    filled += rest[..at]
    rest = rest[at..]
    if Placeholder.all.first_where(candidate => rest.starts_with(candidate.text)) is some(found) {
      filled += @of(found)
      rest = rest[found.text.size..]
    } else {
      filled += "\{"
      rest = rest[1..]
    }
  }

  filled + rest
}
