import system { FakeDisk }
import unix { FakeProcess, FileInfo }

fn office_disk() -> FakeDisk {
  var disk = FakeDisk.new()
  disk.files["doc"] = "WP claim 1"
  disk.files["mine/letter"] = "Dear Sirs"
  disk.files["results/earlier.txt"] = "claim"
  disk
}

with Fs, Disk, FileInfo, FileControl = office_disk(), Process = FakeProcess.new()

fn mode_of(path: Path) -> Int? { file_details.metadata(path, follow: false)?.mode }

test "the input is a private copy in a hidden folder, beside an empty one for the output" {
  Fs.default_umask = 0
  work = create("results", "wp", "txt")
  work.write_input(io.open("doc"))

  top = "/here/results/{work.name}"
  expect work.paths == Paths {
    input: "{top}/in/input.wp",
    output: "{top}/out/output.txt",
    output_folder: "{top}/out",
  }

  expect work.input_path().display() == "results/{work.name}/in/input.wp"
  expect work.name.starts_with(".") and mode_of("results/{work.name}") == 0o700
  expect io.read_text("results/{work.name}/in/input.wp") == "WP claim 1"
  expect mode_of("results/{work.name}/in/input.wp") == 0o600
  expect io.list_names("results/{work.name}/out").is_empty()
}

test "a disk that would let others in is refused" {
  Fs.fixed_mode = each(0o750, 0o701, 0o777)
  expect create("results", "wp", "txt") fails NotPrivate {}
  expect io.list_names("results") == ["earlier.txt"]
}

test "all of it is removed, whatever its modes, and nothing that it links to is touched" {
  file_details.chmod("mine/letter", 0o400)
  file_details.chmod("mine", 0o500)
  work = create("results", "wp", "txt")
  top: Path = "results/{work.name}"
  io.make_folders("{top}/out/cache/deep")
  io.save("{top}/out/cache/deep/page", "secret")
  file_details.make_symlink("/here/mine", "{top}/out/cache/link")
  file_details.make_hard_link("mine/letter", "{top}/out/cache/letter")

  mode = each(0o700, 0o500, 0o300, 0)
  file_details.chmod("{top}/out/cache/deep", mode)
  file_details.chmod("{top}/out/cache", mode)
  file_details.chmod(top, each(0o700, 0))
  work.remove()

  expect io.list_names("results") == ["earlier.txt"]
  expect io.read_text("mine/letter") == "Dear Sirs"
  expect mode_of("mine") == 0o500 and mode_of("mine/letter") == 0o400
}

test "if a link has taken the folder's place, only the link is removed" {
  work = create("results", "wp", "txt")
  io.remove_tree("results/{work.name}")
  file_details.make_symlink("/here/mine", "results/{work.name}")
  work.remove()
  expect io.list_names("results") == ["earlier.txt"] and io.list_names("mine") == ["letter"]
}

test "a file counts once, and a link or the input not at all" {
  work = create("results", "wp", "txt")
  work.write_input(io.open("doc"))
  folder: Path = "results/{work.name}/out"
  io.save("{folder}/a", "12345")
  file_details.make_hard_link("{folder}/a", "{folder}/b")
  file_details.make_symlink("/here/mine", "{folder}/c")
  file_details.make_symlink("/here/doc", "{folder}/d")
  expect work.is_output_over(4) and not work.is_output_over(5)
}

fn clear_up() -> List<Text> {
  var problems = List<Text>()
  remove_leftovers("results", error => problems.push("{error.reason.name}"))
  problems
}

test "a folder is only a leftover once its run has let go of it" {
  Fs.user = Process.user()
  going = create("results", "wp", "txt")
  killed = create("results", "wp", "txt")
  killed.write_input(io.open("doc"))
  file_details.chmod("results/{killed.name}", each(0o700, 0o500, 0))
  _ = take killed

  expect clear_up().is_empty() and io.list_names("results") == [going.name, "earlier.txt"]
}

test "only this user's folders with reserved names are leftovers" {
  Fs.user = Process.user()
  reserved = ".readable-work-" + "0".repeat(31)
  for name in [".readable-work", reserved, "{reserved}00", "{reserved}g", "x{reserved}0"] {
    io.make_folders("results/{name}")
  }

  io.save("results/{reserved}1", "a file")
  file_details.make_symlink("/here/mine", "results/{reserved}2")
  Fs.user = Process.user() + 1
  io.make_folders("results/{reserved}3")
  Fs.user = Process.user()

  before = io.list_names("results")
  expect clear_up().is_empty() and io.list_names("results") == before
  expect io.list_names("mine") == ["letter"]
}

test "a leftover that can't be removed is reported, and the others still go" {
  Fs.user = Process.user()
  for _ in 0..2 { _ = create("results", "wp", "txt") }
  FileControl.flock.answer_next(:done)
  FileControl.flock.answer_next(:failed(:other))
  expect clear_up() == ["other"] and io.list_names("results").size == 2
}
