const sample = """
  # A comment.
  converter unrtf
    from rtf
    to txt
    cost 3
    loses page-numbers  tracked-changes page-numbers
    run unrtf --text 'two words'

  feature page-numbers
  feature tracked-changes

  format rtf
    begins "\{\\r" 74 ?? 0aFF
    begins "# a"
  format txt
    is text
  """

test "reads features, formats and converters, in any order" {
  drawer = parse(each(sample, "\u{feff}" + sample.replace("\n", "\r\n")))
  expect drawer.features == ["page-numbers", "tracked-changes"]
  expect drawer.formats == [
    Format { name: "rtf", openings: [['{', '\\', 'r', 't', none, 0x0a, 0xff], ['#', ' ', 'a']] },
    Format { name: "txt", is_text: true },
  ]
  expect drawer.converters == [
    Converter {
      name: "unrtf",
      from: "rtf",
      to: "txt",
      cost: 3,
      loses: ["page-numbers", "tracked-changes"],
      command: ["unrtf", "--text", "two words"],
    },
  ]
}

// Describes the mistake in the sample, once one of its lines has been replaced.
fn mistake_with(line_number: Int, line: Str) -> Text {
  var lines: List<Text> = sample.lines().map(each_line => "{each_line}")
  lines[line_number - 1] = line
  _ = parse(lines.join("\n")) catch e { return "{e.line_number}: {e.message}" }
  "no mistake"
}

test "a loss can't be misspelled or left unsaid" {
  expect mistake_with(6, "loses page-number") == "6: no feature is called `page-number`"
  expect mistake_with(6, "loses nothing page-numbers") == "6: no feature is called `nothing`"
  expect mistake_with(6, "loses") == "6: expected some features, or `nothing`"
  expect mistake_with(6, "") == "2: unrtf needs a `loses` line"
  expect mistake_with(8, "lose page-numbers") == "8: a converter has no `lose`"
  expect mistake_with(8, "loses nothing") == "8: unrtf already has a `loses` line"
  expect mistake_with(11, "loses page-numbers") == "11: a feature has no `loses`"
  expect mistake_with(11, "feature nothing") == "11: a feature can't be called nothing"
  expect mistake_with(6, "loses nothing") == "no mistake"
}

test "names are plain, declared and unique" {
  expect mistake_with(1, "from rtf") == "1: expected feature, format or converter"
  expect mistake_with(3, "from doc") == "3: no format is called `doc`"
  expect mistake_with(11, each("format ../x", "format", "format a b"))
    == "11: a format needs one name, made of letters, digits, - and _"
  expect mistake_with(11, "format rtf") == "12: the format rtf is declared twice"
  expect mistake_with(11, "feature page-numbers")
    == "11: the feature page-numbers is declared twice"
  expect mistake_with(11, "converter unrtf") == "11: the converter unrtf is declared twice"
}

test "a cost is a whole number that isn't negative" {
  expect mistake_with(5, each("cost -1", "cost 1.5", "cost", "cost 4294967296"))
    == "5: a cost is a whole number from 0 to 4294967295"
  expect mistake_with(5, each("cost 0", "cost 4294967295")) == "no mistake"
}

test "an opening has at least one exact byte" {
  expect mistake_with(13, "begins " + each("", "??", "\"\"", "\"open", "f", "WPC"))
    == "13: expected opening bytes, such as: ff \"WPC\" ?? 00"
  expect mistake_with(16, "is binary") == "16: expected `is text`"
}

test "a format's extension is its name, unless one line gives another" {
  drawer = parse("format word\nextension doc\nformat txt")
  expect drawer.formats.map(format => format.file_extension()) == ["doc", "txt"]
  expect mistake_with(13, "extension " + each("", ".doc", "tar.gz", "a b", "../x"))
    == "13: expected one extension, made of letters, digits, - and _"
  expect mistake_with(13, "extension rtf\nextension rtf")
    == "14: rtf already has an `extension` line"
  expect mistake_with(8, "extension rtf") == "8: a converter has no `extension`"
}

test "placeholders are for arguments, and a converter has one kind of output" {
  mark = each(`{in}`, `{out}`, `{outdir}`)
  expect mistake_with(7, each("run {mark}", "run './{mark}/x' a"))
    == "7: `{mark}` can't be in the program's name"
  expect mistake_with(7, "run \{x} {mark} '-o={mark}' \{in}") == "no mistake"
  expect mistake_with(7, each(`run convert {in} {out} {outdir}`, `run x '{outdir}:{out}'`))
    == "7: a command can't have both `\{out}` and `\{outdir}`"
}

test "a command isn't a shell line" {
  expect mistake_with(7, "run a | b") == "7: `|` needs a shell, and commands are run without one"
  expect mistake_with(7, "run a 'b") == "7: a quote is left open"
  expect mistake_with(7, "run") == "7: expected a command"
  expect mistake_with(7, each("run sh -c 'a | b'", "run tr '|' x")) == "no mistake"
}

test "a shell's operator is refused with no spaces around it, too" {
  expect mistake_with(7, `run tr -d '\r'|uniq`)
    == "7: `|` needs a shell, and commands are run without one"
  expect mistake_with(7, "run sed s/a/b/ 2>/dev/null")
    == "7: `>` needs a shell, and commands are run without one"
}

test "a quoted operator is an ordinary character, however often it's used" {
  expect mistake_with(7, `run awk -F ';' '{ n = $1 ; print n }'`) == "no mistake"
}

test "a comment can't follow a command, but a # can be an argument" {
  expect mistake_with(7, "run " + each("cat # plain", "cat\t#", "#cat", "cat # it's a | b"))
    == "7: a comment needs a line of its own, and an argument that begins with `#` needs quotes"

  run = Line { number: 1, key: "run", value: `grep -e '#1' -e "#2" -e \#3 -e no#4` }
  expect parse_command(run) == ["grep", "-e", "#1", "-e", "#2", "-e", "#3", "-e", "no#4"]
  expect parse_command(Line { ..run, value: `echo ''#5 ""#6` }) == ["echo", "#5", "#6"]
}

table Symbol | text: Str {
  letter     | "a"
  space      | " "
  bar        | "|"
  ampersand  | "&"
  semicolon  | ";"
  less       | "<"
  greater    | ">"
  hash       | "#"
  tab        | "\t"
}

type Quoting = bare | backslash | single | double | among_spaces

// Some text of a command line, and what it adds to its word.
fn written(symbol: Symbol, quoting: Quoting) -> (Text, Text) {
  match quoting {
    :bare => (symbol.text, symbol.text)
    :backslash => ("\\{symbol.text}", symbol.text)
    :single => ("'{symbol.text}'", symbol.text)
    :double => ("\"{symbol.text}\"", symbol.text)
    :among_spaces => ("'\" {symbol.text} '", "\" {symbol.text} ")
  }
}

// A command is refused if a shell would see more than words in it, and else has those words.
fn expect_shells_reading(pieces: [(Symbol, Quoting)]) {
  var line = "x", words: List<Text> = ["x"], has_more = false
  for (symbol, quoting) in pieces {
    (text, meaning) = written(symbol, quoting)
    line += text
    match (symbol, quoting) {
      (:space | :tab, :bare) => words.push("")
      (:bar | :ampersand | :semicolon | :less | :greater, :bare) => has_more = true
      (:hash, :bare) if words[words.size - 1].is_empty() => has_more = true
      else => words[words.size - 1] += meaning
    }
  }

  run = Line { number: 1, key: "run", value: line }
  if has_more {
    expect parse_command(run) fails Mistake { .. }
  } else {
    expect parse_command(run) == words.filter(word => not word.is_empty())
  }
}

test "a command is refused if a shell would see an operator, and else has a shell's words" (
  pieces: List<(Symbol, Quoting)>,
) {
  expect_shells_reading(pieces)
}

// In a line that's drawn freely, few words begin with a bare #.
test "a command is refused if a shell would see a comment, whatever comes just before the #" {
  before = (each(Symbol.all), each(Quoting.all))
  expect_shells_reading([before, (:hash, each(Quoting.all)), (:letter, each(Quoting.all))])
}

test "no line of a drawer takes a comment at its end for a part of its value" {
  line_number = each(2..=sample.lines().size)
  line = sample.lines()[line_number - 1]
  if line.is_empty() { return }

  comment = each(" #", " # txt", "\t#00")
  expect mistake_with(line_number, line + comment).starts_with("{line_number}: ")
}

test "a damaged drawer is read or refused, without a panic" (line: u8, text: Text, cut: u8) {
  line_number = Int(line) % sample.lines().size + 1
  start = sample.lines()[line_number - 1].first_bytes(Int(cut) % 24)
  _ = mistake_with(line_number, "{start}{text}")
}
