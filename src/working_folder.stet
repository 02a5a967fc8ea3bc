// A hidden, private folder inside the results folder, for converters that work on files.
import codec
import file_details
import file_trees
import io
import system { FsError }
import tasks
import unix { FileControl, Metadata, Process }
import ./endings { BadOutput }
import ./inspection { ByteLimit }
import ./interrupts { despite_ctrl_c }
import ./placeholders { Paths }

const name_prefix = ".readable-work-"
const random_bytes = 16

// Converters are only told of these two, so one that opens up its folder is still inside ours.
const input_folder = "in"
const output_folder = "out"

// Where a converter's files are, below the top of the working folder.
type Layout { input_extension: Text, output_extension: Text }

fn Layout.input_file(self) -> Text { "{input_folder}/input.{@input_extension}" }

fn Layout.output_suffix(self) -> Text { ".{@output_extension}" }

fn Layout.output_name(self) -> Text { "output{@output_suffix()}" }

fn Layout.paths_below(self, top: Str) -> Paths {
  Paths {
    input: "{top}/{@input_file()}",
    output: "{top}/{output_folder}/{@output_name()}",
    output_folder: "{top}/{output_folder}",
  }
}

pub unique type WorkingFolder {
  pub readonly paths: Paths,  // What its converters are told.
  layout: Layout,
  results_path: Path,
  results: io.Folder,
  name: Text,
  folder: io.Folder,
  lock: io.Lock,  // It tells other runs that this one is still going, and a kill releases it.
}

// The disk ignores permissions, and lets others in.
pub data NotPrivate {}

pub fn create(results_path: Path, input_extension: Str, output_extension: Str) -> WorkingFolder {
  claim never uses files except [
    files.read,
    io.Folder.open_to_edit,
    io.Folder.lock,
    io.Folder.make_folders,
    remove_all,
  ]
  claim before remove_all(_, removed) { io.Folder.make_folders(path: removed) called }
  claim before io.Folder.make_folders(_, _, mode, _) { mode == 0o700 }
  claim if succeeds {
    any file_details.metadata_of returned metadata { (metadata.mode & 0o077) == 0 }
  }

  results = io.Folder.open_to_edit(results_path)
  name = name_prefix + codec.hex(Random.bytes(random_bytes))
  layout = Layout { input_extension, output_extension }
  paths = layout.paths_below("{io.real_path(results_path).trim_suffix("/")}/{name}")

  // Other runs don't clear up during this turn, so none finds the folder before it's locked.
  _turn = results.lock()
  (folder, lock) = make_private(results, name) catch e {
    remove_all(results, name) catch _ {}  // It has no files yet, and `e` is the one to report.
    fail e
  }

  WorkingFolder { paths, layout, results_path, results, name, folder, lock }
}

fn make_private(results: io.Folder, name: Str) -> (io.Folder, io.Lock) {
  results.make_folders(name, mode: 0o700, durable: false)
  folder = results.subfolder(name)
  if (file_details.metadata_of(folder).mode & 0o077) != 0 { fail NotPrivate {} }

  for inner in [input_folder, output_folder] {
    folder.make_folders(inner, mode: 0o700, durable: false)
  }

  lock = folder.lock(wait: 0s)
  (folder, lock)
}

// The input file's path for this program's own use, which its messages may show.
pub fn WorkingFolder.input_path(self) -> Path {
  @results_path.inside("{@name}/{@layout.input_file()}") else panic("these are all plain names")
}

// Makes the input file, as a copy of all of `source`.
pub fn WorkingFolder.write_input(self, source: io.File) {
  claim never uses files except [files.read, io.Folder.create_new, io.File.add]
  claim before io.Folder.create_new(_, _, replacing, mode, _) {
    replacing is none and mode == 0o600
  }

  claim before io.File.read_with(from, at, max_bytes, _) {
    identical(from, source) and at == 0 and max_bytes == system.no_limit
  }

  claim if succeeds { io.File.read_with returned _ and io.File.add never failed }

  input = @folder.create_new(@layout.input_file(), replacing: none, mode: 0o600)
  source.read_with(chunk => input.add(chunk))
}

pub type Output = found(io.File) | bad(BadOutput)

// Opens the file that a converter has written, whose name may have been its own choice.
pub fn WorkingFolder.open_output(self, has_any_name: Bool) -> Output {
  claim never uses files except [files.read, file_details.set_metadata]

  folder = @open_output_folder() else return :bad(:no_file)
  names = folder.list_names().filter(name => {
    if has_any_name {
      name.ends_with(@layout.output_suffix())
    } else {
      name == @layout.output_name()
    }
  })

  if names.size > 1 { return :bad(:several_files(names.size)) }
  [name] = names else return :bad(:no_file)
  metadata = file_details.metadata_in(folder, name) else return :bad(:no_file)
  if metadata.kind is not :file { return :bad(:not_regular_file) }

  // A file with another name may be one of the user's, whose mode has to stay.
  if (metadata.mode & 0o400) == 0 and metadata.links == 1 {
    file_details.set_metadata(folder, name, mode: 0o400)
  }

  :found(folder.open(name))
}

// Whether the regular files in the output folder, at any depth, add up to more than the limit.
pub fn WorkingFolder.is_output_over(self, limit: ByteLimit) -> Bool {
  claim never uses files except [files.read, file_details.set_metadata, open_up]

  folder = @open_output_folder() catch e {
    if not is_moving_target(e.reason) { fail e }
    none
  }

  // A file that's renamed during the walk may be found twice.
  var total: i128 = 0, counted = Set<(Int, Int)>()
  file_trees.walk_in(folder else return false, entry => {
    if entry.event is :failed(reason) and not is_moving_target(reason) { fail reason }
    if entry.event is not :found(_) { return :enter }

    found = file_trees.metadata_of(entry) catch e {
      if not is_moving_target(e.reason) { fail e }
      none
    }

    metadata = found else return :skip
    if metadata.kind is :folder and not can_look_in(metadata) { open_up(entry) }
    if metadata.kind is :file and counted.add((metadata.device, metadata.inode)) {
      total += metadata.size
    }

    if total > limit { :stop } else { :enter }
  })

  total > limit
}

// Whether a look into the output folder could fail in this way just because its converter is busy
// there.
fn is_moving_target(reason: FsError) -> Bool {
  reason is :missing | :not_folder | :link | :busy | :denied
}

// If this doesn't work, the next use of the folder fails.
fn open_up(folder: file_trees.WalkEntry) {
  _ = FileControl.chmod_in(folder.folder, folder.name, 0o700)
}

// It's none if the converter has removed the folder, or put something else in its place.
fn WorkingFolder.open_output_folder(self) -> io.Folder? {
  metadata = try file_details.metadata_in(@folder, output_folder)
  if metadata.kind is not :folder { return none }
  if not can_look_in(metadata) {
    file_details.set_metadata(@folder, output_folder, mode: 0o700)
  }

  @folder.subfolder(output_folder)
}

fn can_look_in(folder: Metadata) -> Bool { (folder.mode & 0o500) == 0o500 }

pub fn WorkingFolder.remove(self) {
  claim never uses files except [remove_all]
  claim before remove_all(_, removed) { removed == @name }
  claim if succeeds { io.Folder.remove_tree returned _ }

  despite_ctrl_c(() => remove_all(@results, @name))
}

fn is_reserved(name: Str) -> Bool {
  digits = name.strip_prefix(name_prefix) else return false
  digits.size == random_bytes * 2 and digits.bytes.all(digit => digit is '0'..='9' | 'a'..='f')
}

// Removes the working folders that this user's killed runs have left.
pub fn remove_leftovers(results_path: Path, on_failure: fn(io.Error)) {
  claim never uses files except [
    files.read,
    io.Folder.open_to_edit,
    io.Folder.lock,
    remove_if_abandoned,
  ]
  claim before remove_if_abandoned(_, name) { is_reserved(name) }

  // If it's there but can't be opened, each file will say so.
  results = io.Folder.open_to_edit(results_path) catch _ { return }
  {
    names = results.list_names().filter(name => is_reserved(name))
    if names.is_empty() { return }

    _turn = results.lock()
    for name in names {
      remove_if_abandoned(results, name) catch e { on_failure(e) }
    }
  } catch e {
    on_failure(e)
  }
}

fn remove_if_abandoned(results: io.Folder, name: Str) {
  claim never uses files except [files.read, file_details.set_metadata, io.Folder.lock, remove_all]

  // A folder is only removed once its own lock has been taken, which its run would have held.
  claim before remove_all(_, removed) {
    removed == name and any io.Folder.subfolder(_, opened) returned folder {
      opened == name and any io.Folder.lock(locked) returned _ { identical(locked, folder) }
    }
  }

  metadata = file_details.metadata_in(results, name) else return
  if metadata.kind is not :folder or metadata.user != Process.user() { return }

  _lock = {
    if not can_look_in(metadata) { file_details.set_metadata(results, name, mode: 0o700) }
    results.subfolder(name).lock(wait: 0s)
  } catch io.Error { reason: :busy | :missing, .. } {
    return  // Its run is still going, or has just removed it.
  }

  remove_all(results, name)
}

// Neither step follows a link. Only folders need their permissions back, and a file's mustn't be
// changed, since it may be a hard link to one of the user's.
fn remove_all(results: io.Folder, name: Str) {
  claim before io.Folder.remove_tree(holder, removed, _) {
    identical(holder, results) and removed == name
  }

  claim never uses files except [
    files.read,
    io.Folder.remove_tree,
    file_details.set_metadata,
    open_up,
  ]

  tasks.uncanceled(forever, () => {
    results.remove_tree(name) catch io.Error { reason: :denied, .. } {
      file_details.set_metadata(results, name, mode: 0o700)
      file_trees.walk_in(results.subfolder(name), entry => {
        if entry.event is :found(:folder) { open_up(entry) }
        :enter
      })

      results.remove_tree(name)
    }
  })
}
