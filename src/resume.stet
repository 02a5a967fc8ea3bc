// Finds the documents that an earlier run has delivered, for --resume. It only ever reads.
import io
import ./delivery
import ./inspection
import ./original { Original }
import ./routes { Request }
import ./wording

// The note is all that's saved after its heading.
pub data Delivered { path: Text, note: Text }

// Returns none if the document isn't done.
pub fn find_delivered(into: Path, document: Original, request: Request) -> Delivered? {
  claim never uses files except [files.read]
  claim never uses programs

  // Whatever is wrong with the folder is no new reason for the file to fail.
  claim if fails io.Error(error) { error.reason is :canceled }

  // The result is a regular file, and the document is no newer.
  claim if succeeds and result is not none {
    any io.Folder.stat(_, name) returned some(stat) {
      name == document.result_name(request.to)
        and stat.kind is :file
        and document.stat.modified <= stat.modified
    }
  }

  // The note is all of the one beside it, is text, and names this document.
  claim if succeeds and result is some(found) {
    io.Folder.open(path: delivery.note_name(document.result_name(request.to))) returned _
      and any io.File.read_all returned contents {
        contents == delivery.note_heading.bytes + found.note.bytes
      }
      and not found.note.bytes.has(0)
      and wording.file_line(document.name).bytes.is_prefix_of(found.note)
  }

  claim if succeeds and result is some(found) {
    every feature in request.keep { wording.shows_kept(found.note, feature) }
  }

  look_in(io.Folder.open_to_read(into), document, request) catch e {
    if e.reason is :canceled { fail e }
    none  // Converting it will report whatever is in the way, as it does without --resume.
  }
}

fn look_in(folder: io.Folder, document: Original, request: Request) -> Delivered? {
  // The result is looked at first, since until it appears, another run may replace its note.
  name = document.result_name(request.to)
  stat = try folder.stat(name)
  if stat.kind is not :file or document.stat.modified > stat.modified { return none }

  note = try read_note(folder, name, document.name)

  // The earlier run may have required less than this one does.
  if not request.keep.all(feature => wording.shows_kept(note, feature)) { return none }

  Delivered { path: folder.name_of(name), note }
}

// Returns what follows the heading, if this result's note is text and is about this file.
fn read_note(folder: io.Folder, result_name: Str, file_name: Str) -> Text? {
  file = folder.open(delivery.note_name(result_name))  // This refuses all but a regular file.

  // Some other file with this name may be too large to read whole.
  if file.read_exact(0, delivery.note_heading.size) != delivery.note_heading.bytes { return none }

  contents = file.read_all()
  text = try inspection.clean_text(contents)
  note = try text.strip_prefix(delivery.note_heading)
  if note.starts_with(wording.file_line(file_name)) { note } else { none }
}
