// Reads the drawer: the file in which a firm lists its formats, the features that a document can
// lose, and its converters. README.md describes it.
import codec
import shlex
import ./formats { Format, Opening }
import ./placeholders { Placeholder }

pub data Converter {
  name: Text,
  from: Text,
  to: Text,
  cost: u32,
  loses: List<Text>,
  command: List<Text>,  // The program, and then its arguments.
}

pub fn Converter.reads_file(self) -> Bool { Placeholder.input.is_in(@command) }

pub fn Converter.picks_file_name(self) -> Bool { Placeholder.output_folder.is_in(@command) }

pub fn Converter.writes_file(self) -> Bool {
  Placeholder.output.is_in(@command) or @picks_file_name()
}

pub fn Converter.uses_files(self) -> Bool { @reads_file() or @writes_file() }

// Every format and feature that a converter names is declared, so a misspelled loss can't get past
// a user who requires that feature.
pub type Drawer {
  pub readonly features: List<Text> = [],
  pub readonly formats: List<Format> = [],
  pub readonly converters: List<Converter> = [],
}
  claim every converter in @converters {
    any format in @formats { format.name == converter.from }
      and any format in @formats { format.name == converter.to }
      and every feature in converter.loses { @features.has(feature) }
  }

  // So leaving out a converter by its name leaves out no other.
  claim every index, converter in @converters {
    every earlier in 0..index { @converters[earlier].name != converter.name }
  }

pub fn Drawer.format(self, name: Str) -> read Format? {
  @formats.first_where(format => format.name == name)
}

pub fn Drawer.has_converter(self, name: Str) -> Bool {
  @converters.any(converter => converter.name == name)
}

pub data Mistake { line_number: Int, message: Text }

type Line { number: Int, key: Text, value: Text }

fn Line.mistake(self, message: Str) -> Mistake { Mistake { line_number: @number, message } }

// A heading, such as `format rtf`, and the lines under it.
type Section { heading: Line, lines: List<Line> = [] }

pub fn parse(text: Str) -> Drawer {
  sections = split_sections(text)
  var drawer = Drawer {}

  // Converters are read last, so that the declarations can come in any order.
  for section in sections {
    if section.heading.key == "feature" { drawer.add_feature(section) }
    if section.heading.key == "format" { drawer.add_format(section) }
  }

  for section in sections {
    if section.heading.key == "converter" { drawer.add_converter(section) }
  }

  drawer
}

const blanks = ascii_set(" \t")

fn split_sections(text: Str) -> List<Section> {
  var sections = List<Section>()
  for index, whole_line in text.trim_prefix("\u{feff}").lines() {
    content = whole_line.trim()
    if content.is_empty() or content.starts_with("#") { continue }

    key_end = content.find_in(blanks) else content.size
    line = Line { number: index + 1, key: content[..key_end], value: content[key_end..].trim() }
    if line.key is "feature" | "format" | "converter" {
      if not is_name(line.value) {
        fail line.mistake("a {line.key} needs one name, made of letters, digits, - and _")
      }

      sections.push(Section { heading: line })
    } else {
      edit section = sections.last() else fail line.mistake("expected feature, format or converter")

      section.lines.push(line)
    }
  }

  sections
}

pub fn is_name_byte(byte: u8) -> Bool { byte.is_letter() or byte.is_digit() or byte is '-' | '_' }

fn is_name(text: Str) -> Bool { not text.is_empty() and text.bytes.all(is_name_byte) }

fn Section.declared_twice(self) -> Mistake {
  @heading.mistake("the {@heading.key} {@heading.value} is declared twice")
}

fn Section.allow_only(self, keys: [Str]) {
  for line in @lines {
    if not keys.has(line.key) { fail line.mistake("a {@heading.key} has no `{line.key}`") }
  }
}

// Returns the line with this key, which has to be there exactly once.
fn Section.line(self, key: Str) -> Line {
  claim if succeeds {
    every line in @lines { line.key != key or line == result }
  }

  match @lines.filter(line => line.key == key) {
    [] => fail @heading.mistake("{@heading.value} needs a `{key}` line")
    [line] => line
    [_, second, ..] => fail second.mistake("{@heading.value} already has a `{key}` line")
  }
}

fn Drawer.add_feature(edit self, section: Section) {
  name = section.heading.value
  if name == "nothing" {
    fail section.heading.mistake("a feature can't be called nothing")
  }

  if @features.has(name) { fail section.declared_twice() }
  section.allow_only([])
  @features.push(name)
}

fn Drawer.add_format(edit self, section: Section) {
  if @format(section.heading.value) is not none { fail section.declared_twice() }
  section.allow_only(["begins", "is", "extension"])

  var format = Format { name: section.heading.value }
  for line in section.lines {
    if line.key == "begins" {
      opening = parse_opening(line.value)
        else fail line.mistake("expected opening bytes, such as: ff \"WPC\" ?? 00")

      format.openings.push(opening)
    } else if line.key == "extension" {
      if format.extension is not none {
        fail line.mistake("{format.name} already has an `extension` line")
      }

      if not is_name(line.value) {
        fail line.mistake("expected one extension, made of letters, digits, - and _")
      }

      format.extension = line.value
    } else if line.value == "text" {
      format.is_text = true
    } else {
      fail line.mistake("expected `is text`")
    }
  }

  @formats.push(format)
}

// Reads a mix of "quoted text", hex bytes and ?? for any byte. Quotes have no escapes, since RTF
// and TeX begin with backslashes.
fn parse_opening(text: Str) -> Opening? {
  parts = text.split('"').list()
  if parts.size % 2 == 0 { return none }  // A quote was left open.

  var opening: Opening = []
  for index, part in parts {
    if index % 2 == 1 {
      for byte in part.bytes { opening.push(byte) }
      continue
    }

    for word in part.words() {
      if word == "??" {
        opening.push(none)
      } else {
        for byte in try codec.from_hex(word) { opening.push(byte) }
      }
    }
  }

  if opening.all(byte => byte is none) { none } else { opening }
}

fn Drawer.add_converter(edit self, section: Section) {
  // It's added with every loss that's written under its heading.
  claim if succeeds {
    @converters.last() is some(added)
      and added.name == section.heading.value
      and every line in section.lines {
        if line.key == "loses" and line.value != "nothing" {
          every name in line.value.words() { added.loses.has(name) }
        }
      }
  }

  if @has_converter(section.heading.value) { fail section.declared_twice() }
  section.allow_only(["from", "to", "cost", "loses", "run"])
  converter = Converter {
    name: section.heading.value,
    from: @parse_format_name(section.line("from")),
    to: @parse_format_name(section.line("to")),
    cost: parse_cost(section.line("cost")),
    loses: @parse_losses(section.line("loses")),
    command: parse_command(section.line("run")),
  }

  @converters.push(converter)
}

fn Drawer.parse_format_name(self, line: Line) -> Text {
  if @format(line.value) is none { fail line.mistake("no format is called `{line.value}`") }
  line.value
}

fn parse_cost(line: Line) -> u32 {
  if line.value.to_u64() is some(number) and u32.of(number) is some(cost) { return cost }
  fail line.mistake("a cost is a whole number from 0 to {u32.max_value()}")
}

// A converter has to say that it loses nothing, or a forgotten line would pass for that promise.
fn Drawer.parse_losses(self, line: Line) -> List<Text> {
  // No word of the line is dropped.
  claim if succeeds and line.value != "nothing" {
    every name in line.value.words() { result.has(name) }
  }

  if line.value == "nothing" { return [] }
  if line.value.is_empty() { fail line.mistake("expected some features, or `nothing`") }

  var losses = List<Text>()
  for name in line.value.words() {
    if not @features.has(name) { fail line.mistake("no feature is called `{name}`") }
    losses.push_unique(name)
  }

  losses
}

// There's no shell, because a shell's own pipeline would hide the failure of its first command.
fn parse_command(line: Line) -> List<Text> {
  if shlex.split(line.value, skip_comments: true) != shlex.split(line.value) {
    fail line.mistake(
      "a comment needs a line of its own, and an argument that begins with `#` needs quotes"
    )
  }

  words = shlex.split(line.value) else fail line.mistake("a quote is left open")
  if words.is_empty() or line.value.has('\0') { fail line.mistake("expected a command") }
  for at, byte in line.value.bytes {
    // It's quoted if the text before it leaves a quote or a backslash open.
    if byte is '|' | '&' | ';' | '<' | '>' and shlex.split(line.value[..at]) is not none {
      fail line.mistake("`{Char(byte)}` needs a shell, and commands are run without one")
    }
  }

  for placeholder in Placeholder.all {
    if placeholder.is_in(words[..1]) {
      fail line.mistake("`{placeholder.text}` can't be in the program's name")
    }
  }

  if Placeholder.output.is_in(words) and Placeholder.output_folder.is_in(words) {
    fail line.mistake("a command can't have both `\{out}` and `\{outdir}`")
  }

  words
}
