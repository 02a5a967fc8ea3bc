// Finds the documents that an earlier run has delivered, for --resume. It only ever reads.
import io
import ./delivery
import ./inspection
import ./original { Original }
import ./routes { Request }
import ./wording

// The note is all that's saved after its heading.
pub data Delivered { path: Text, note: Text }

// Returns none if the document isn't done.
pub fn find_delivered(into: Path, document: Original, request: Request) -> Delivered? {
  look_in(io.Folder.open_to_read(into), document, request) catch e {
    if e.reason is :canceled { fail e }
    none  // Converting it will report whatever is in the way, as it does without --resume.
  }
}

fn look_in(folder: io.Folder, document: Original, request: Request) -> Delivered? {
  // The result is looked at first, since until it appears, another run may replace its note.
  name = document.result_name(request.to)
  stat = try folder.stat(name)
  if stat.kind is not :file or document.stat.modified > stat.modified { return none }

  note = try read_note(folder, name, document.name)

  // The earlier run may have required less than this one does.
  if not request.keep.all(feature => wording.shows_kept(note, feature)) { return none }

  Delivered { path: folder.name_of(name), note }
}

// Returns what follows the heading, if this result's note is text and is about this file.
fn read_note(folder: io.Folder, result_name: Str, file_name: Str) -> Text? {
  file = folder.open(delivery.note_name(result_name))  // This refuses all but a regular file.

  // Some other file with this name may be too large to read whole.
  opening = delivery.note_heading + wording.file_line(file_name)
  if file.read_exact(0, opening.size) != opening.bytes { return none }

  contents = file.read_all()
  text = try inspection.clean_text(contents)
  text.strip_prefix(delivery.note_heading)
}
