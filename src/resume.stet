// Finds the documents that an earlier run has delivered, for --resume. It only ever reads.
import io
import ./delivery
import ./notes
import ./original { Original }
import ./routes { Request }

// The note is all that's saved after its heading, but for the fingerprint.
pub data Delivered { path: Text, note: Text }

// Returns none if the document isn't done.
pub fn find_delivered(into: Path, document: Original, request: Request) -> Delivered? {
  claim never uses files except [files.read]
  claim never uses programs

  // Whatever is wrong with the folder is no new reason for the file to fail.
  claim if fails io.Error(error) { error.reason is :canceled }

  // The result is a regular file, and isn't empty.
  claim if succeeds and result is not none {
    any io.Folder.stat(_, name) returned some(stat) {
      name == document.result_name(request.to) and stat.kind is :file and stat.size > 0
    }
  }

  // The note is all of the one beside it, is text, and names this document.
  claim if succeeds and result is some(found) {
    io.Folder.open(path: notes.name_beside(document.result_name(request.to))) returned _
      and any notes.split_fingerprint(text) returned some(note) {
        note.text == found.note
          and not text.bytes.has(0)
          and any io.File.read_all returned contents {
            contents == notes.heading.bytes + text.bytes
          }
      }
      and notes.file_line(document.name).bytes.is_prefix_of(found.note)
  }

  // That note has the fingerprint that this document has now.
  claim notes.split_fingerprint.calls.size <= 1
  claim if succeeds and result is not none {
    any Original.fingerprint(source) returned fingerprint {
      identical(source, document)
        and any notes.split_fingerprint returned some(note) { note.fingerprint == fingerprint }
    }
  }

  claim if succeeds and result is some(found) {
    notes.lists_losses(found.note)
      and every feature in request.keep { not notes.shows_lost(found.note, feature) }
  }

  look_in(io.Folder.open_to_read(into), document, request) catch e {
    if e.reason is :canceled { fail e }
    none  // Converting it will report whatever is in the way, as it does without --resume.
  }
}

fn look_in(folder: io.Folder, document: Original, request: Request) -> Delivered? {
  // The result is looked at first, since until it appears, another run may replace its note.
  name = document.result_name(request.to)
  stat = try folder.stat(name)
  if stat.kind is not :file or stat.size <= 0 { return none }

  // If a run never put its draft in place, the note is that draft's, and the result isn't.
  if folder.stat(delivery.draft_name(name)) is some(draft) and not draft.is_same_file(stat) {
    return none
  }

  note = try notes.read(folder, name, document.name)

  // The earlier run may have required less than this one does.
  if request.keep.any(feature => notes.shows_lost(note.text, feature)) { return none }

  // This comes last, since it reads the whole document.
  if note.fingerprint != document.fingerprint() { return none }

  Delivered { path: folder.name_of(name), note: note.text }
}
