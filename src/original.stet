// The document that's to be converted. It's only ever read.
import cli
import codec
import file_details
import io
import sha256 { Sha256 }
import system
import ./formats { Format }

pub data Original {
  path: Path,
  name: Text,  // As the user gave it.
  format: Text,
  stat: io.Stat,
  changed: system.FileTime,  // Its ctime, which no program can put back.
  mode: Int,                 // Its permissions, or just its owner's if it has an access list.
}

// What its result in this format is called, in the results folder.
pub fn Original.result_name(self, format: Str) -> Text {
  (before, after) = @name.cut_last('/')
  "{after else before}.{format}"
}

// If the file was edited or replaced, as by a scanner that was still writing it, then neither a
// converter's success nor its failure means anything.
pub fn Original.check_unchanged(self) {
  if io.stat(@path) != @stat or file_details.metadata(@path, follow: true)?.changed != @changed {
    fail io.error(@path, :changed)
  }
}

// Opens the document again. Its name may lead to another file just now, and be put back later.
pub fn Original.open(self) -> io.File {
  file = io.open(@path)
  if file.stat() != @stat { fail io.error(@path, :changed) }
  file
}

// The SHA-256 of all of its bytes, in hex.
pub fn Original.fingerprint(self) -> Text {
  claim before io.File.read_with(_, at, max_bytes, _) { at == 0 and max_bytes == system.no_limit }
  claim if succeeds {
    io.File.read_with returned _
      and after io.File.read_with returned _ { Original.check_unchanged returned _ }
  }

  var hash = Sha256.new()
  @open().read_with(chunk => hash.add(chunk))
  @check_unchanged()
  codec.hex(hash.digest())
}

pub type Unidentified = unknown | ambiguous(List<Text>)

spec fn is_access_list(attribute: [u8]) -> Bool {
  attribute == "system.posix_acl_access".bytes or attribute == "system.nfs4_acl".bytes
}

// Looks at the file's opening bytes, unless the user has said what format it's in.
pub fn examine(file: cli.File, known_formats: [Format], stated_format: Text?) -> Original {
  claim if succeeds {
    any file_details.metadata_of returned metadata {
      result.mode == metadata.mode or result.mode == (metadata.mode & 0o700)
    }
  }

  // Group and others only get anything if the file is known to have no access list.
  claim if succeeds and (result.mode & 0o077) != 0 {
    file_details.attributes failed io.Error { reason: :unsupported, .. }
      or any file_details.attributes returned names {
        every name in names { not is_access_list(name) }
      }
  }

  opened = io.open(file.path())

  // A pipe won't do, since each route reads the document from its start.
  stat = opened.stat()
  if stat.kind is :folder { fail opened.error(:is_folder) }
  if stat.kind is not :file { fail opened.error(:not_file) }

  metadata = file_details.metadata_of(opened)
  format = stated_format else identify(opened, known_formats)
  Original {
    path: file.path(),
    name: file.text(),
    format,
    stat,
    changed: metadata.changed,
    mode: if has_access_list(opened) { metadata.mode & 0o700 } else { metadata.mode },
  }
}

// With one, the mode no longer says who may read the file. Its group's bits are only a mask.
fn has_access_list(file: io.File) -> Bool {
  names = file_details.attributes(file) catch io.Error { reason: :unsupported, .. } { return false }
  names.any(name => name.utf8() is some("system.posix_acl_access" | "system.nfs4_acl"))
}

fn identify(file: io.File, known_formats: [Format]) -> Text {
  head_size = known_formats.map(format => format.opening_size()).max() else 0
  var head = List<u8>()
  file.read_with(max_bytes: head_size, chunk => head.extend(chunk))

  match formats.identify(known_formats, head) {
    :known(name) => name
    :ambiguous(names) => fail Unidentified.ambiguous(names)
    :unknown => fail Unidentified.unknown
  }
}
