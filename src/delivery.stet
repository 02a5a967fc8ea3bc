// Puts a result and its note in the output folder.
import io
import system
import ./attempt { Product }
import ./notes
import ./routes

pub fn draft_name(result_name: Str) -> Text { ".{result_name}.partial" }

// Fails if delivering under this name would replace anything but the note of an unfinished
// delivery, and returns whether there's such a note. It's told by the draft that's still beside it.
// A note with no draft belongs to a result that the user has moved, and may have been written on.
pub fn check_name_is_free(folder: io.Folder, name: Str) -> Bool {
  claim if succeeds { io.Folder.exists(path: name) returned false }
  claim if succeeds and result {
    io.Folder.exists(path: draft_name(name)) returned true
      and io.Folder.open(path: notes.name_beside(name)) returned _
      and any io.File.read_exact(_, at, _) returned some(start) {
        at == 0 and start == notes.heading.bytes
      }
  }

  if folder.exists(name) { fail folder.error(name, :exists) }

  note = notes.name_beside(name)
  stat = folder.stat(note) else return false
  is_left_over =
    folder.exists(draft_name(name)) and stat.kind is :file and notes.has_heading(folder.open(note))
  if not is_left_over { fail folder.error(note, :exists) }

  true
}

// Whether a file that's made with this mode gives group and others nothing that the document
// doesn't. With no mode, it would be as open as any new file.
spec fn is_as_private(mode: Int?, document_mode: Int) -> Bool {
  mode is some(bits) and (bits & 0o077 & ~document_mode) == 0
}

pub fn deliver(
  folder: io.Folder,
  name: Str,
  product: Product,
  note: Str,
  fingerprint: Str,
  document_mode: Int,
) {
  // The note lists what's lost by the route that made this product.
  proved require note.bytes.contains(notes.loss_line(routes.losses(product.route)))

  // That note is on the disk before the result appears.
  claim before io.Folder.save_new(_, _, saved, _, durable) {
    durable
      and saved == notes.heading.bytes + note.bytes + notes.fingerprint_line(fingerprint).bytes
  }

  claim before io.Folder.rename_new(_, _, delivered, _, _) {
    delivered == name and io.Folder.save_new(path: notes.name_beside(name)) returned _
  }

  // The result only appears as a finished draft, and all of the product is read to make that.
  claim before io.Folder.rename_new(_, staged, _, _, _) {
    any io.Folder.create_new(_, created) returned file {
      created == staged and any io.File.sync(synced) returned _ { identical(synced, file) }
    }
  }

  claim before io.File.sync { io.File.read_with returned _ }
  claim before io.File.read_with(source, at, max_bytes, _) {
    identical(source, product.output) and at == 0 and max_bytes == system.no_limit
  }

  claim if succeeds { io.Folder.rename_new returned _ }

  // Each file is as private as the document from the moment that it's made.
  claim before io.Folder.save_new(_, _, _, mode, _) { is_as_private(mode, document_mode) }
  claim before io.Folder.create_new(_, _, replacing, mode, _) {
    replacing is none and is_as_private(mode, document_mode)
  }

  // Only the new draft is written to.
  claim before io.File.add(written, _) {
    any io.Folder.create_new returned file { identical(written, file) }
  }

  // None of these calls replaces a file. All that's removed is a draft, or a draft's note.
  claim never uses files except [
    files.read,
    io.Folder.lock,
    io.Folder.create_new,
    io.File.add,
    io.File.sync,
    io.Folder.sync,
    io.Folder.save_new,
    io.Folder.rename_new,
    io.Folder.remove,
  ]

  claim before io.Folder.remove(_, removed, _) {
    removed == draft_name(name)
      or (removed == notes.name_beside(name)
        and not io.Folder.rename_new returned _
        and (check_name_is_free(name: name) returned true
          or io.Folder.save_new(path: removed) returned _))
  }

  // Without the lock, two runs could leave one's result beside the other's note.
  _lock = folder.lock()
  has_stray_note = check_name_is_free(folder, name)
  if has_stray_note { folder.remove(notes.name_beside(name)) }

  mode = 0o600 | (document_mode & 0o066)
  draft = draft_name(name)
  folder.remove(draft)  // A killed run may have left it.
  {
    write_draft(folder, draft, product, mode)
    folder.sync()  // So that a power cut can't leave the note without its draft.

    // The copy may have taken minutes, so either name may have been taken since the check.
    folder.save_new(notes.name_beside(name), notes.to_save(note, fingerprint), mode: mode)
    folder.rename_new(draft, name) catch io.Error { reason: :exists, .. } {
      // Another program took the name, so this isn't its note.
      folder.remove(notes.name_beside(name))
      fail folder.error(name, :exists)
    }
  } catch e {
    // The first failure is the one to report.
    as_cleanup(() => give_up(folder, name, e) catch _ {})
    fail e
  }
}

// `stage_with` won't do, since it would copy the permissions of a file that has just taken the
// result's name.
fn write_draft(folder: io.Folder, draft: Str, product: Product, mode: Int) {
  require 0 <= mode <= 0o777

  {
    file = folder.create_new(draft, replacing: none, mode: mode)
    product.output.read_with(chunk => file.add(chunk))
    file.sync()
  } catch e {
    as_cleanup(() => folder.remove(draft) catch _ {})
    fail e
  }
}

// Removes the draft, unless this run may have saved its note. Then the next run replaces both.
fn give_up(folder: io.Folder, name: Str, cause: io.Error) {
  if cause.reason is :exists or not folder.exists(notes.name_beside(name)) {
    folder.remove(draft_name(name))
  }
}
