// What a leg's converters are joined to, apart from each other.
import exec
import ./drawer { Converter }
import ./working_folder { WorkingFolder }

pub type Wiring =
  | pipes_only(document: Path)  // It reads the document itself, and needs no working folder.
  | from_document(document: Path, work: read WorkingFolder)  // The same, but it writes a file.
  | from_copy(work: read WorkingFolder)  // Its input has been copied to the working folder.

// Whether each of the leg's converters gets the files that it asks for.
pub spec fn Wiring.suits(self, leg: [Converter]) -> Bool {
  match self {
    :pipes_only(_) => every link in leg { not link.uses_files() }
    :from_document(_, _) => every link in leg { not link.reads_file() }
    :from_copy(_) => true
  }
}

// The converter's command, with paths in place of its placeholders.
pub fn Wiring.command(self, link: Converter) -> List<Text> {
  if link.uses_files() and self is :from_document(_, work) | :from_copy(work) {
    link.command.map(word => work.paths.fill_in(word))
  } else {
    link.command
  }
}

// The first converter gets a file and not a pipe, so it can seek in it, or open /dev/stdin.
pub fn Wiring.standard_input(self, first: Converter) -> exec.Stdio {
  match self {
    :pipes_only(document) | :from_document(document, _) => :file(document, :read)
    :from_copy(_) if first.reads_file() => :discard
    :from_copy(work) => :file(work.input_path(), :read)
  }
}

// Where the leg's output is to be found, if its last converter writes a file.
pub fn Wiring.output_folder(self, leg: [Converter]) -> read WorkingFolder? {
  from self

  last = try leg.last()
  if last.writes_file() and self is :from_document(_, work) | :from_copy(work) {
    work
  } else {
    none
  }
}

pub fn Wiring.has_working_files(self) -> Bool { self is not :pipes_only(_) }
