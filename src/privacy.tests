// Who can read a result, its note and its draft. test/modes.sh uses a real disk.
import file_details
import io
import system
import server/scenarios { HostProcess, main_host, wait }
import ./helpers { at_each_file_operation, convert, start_converting }
import ./office { in_office, save_own_work }

with scenarios

fn set_mode(path: Path, mode: Int) {
  main_host().run_function(() => file_details.chmod(path, mode) catch _ { panic("it's there") })
}

// The mode of each file in the output folder that isn't the user's own work.
fn output_modes() -> List<Int> {
  main_host().run_function(() => list_output_modes() catch _ { panic("the folder can be read") })
}

fn list_output_modes() -> List<Int> {
  if not io.exists("out") { return [] }
  io.list_names("out").filter_map(name => {
    // A run may have removed it since it was listed.
    file = io.open("out/{name}") catch io.Error { reason: :missing, .. } { return none }
    if file.read_all() == "my own work".bytes { none } else { file_details.metadata_of(file).mode }
  })
}

type Permissions = Int where 0 <= it <= 0o777
type OthersPermissions = Int where 0 <= it <= 0o077

test "a result and its note are as open as their document, less the umask" (
  permissions: Permissions,
  umask: OthersPermissions,
  is_copied: Bool,
) {
  in_office(() => {
    set_mode("a.wpd", permissions | 0o400)
    main_host().edit_disk(disk => { disk.default_umask = umask })
    expect convert(if is_copied { "a.wpd --from txt" } else { "a.wpd" }).exit_code == 0

    var expected = 0o600
    for bit in [0o040, 0o020, 0o004, 0o002] {
      if (permissions & bit) != 0 and (umask & bit) == 0 { expected += bit }
    }

    expect output_modes() == [expected, expected]
  })
}

// The fake disk can't store an access list, so this answers for the next file that's asked about.
fn report_attribute(name: Str) {
  FileInfo.read_attributes.answer_next(:ok([copy "user.author".bytes, copy name.bytes]))
}

test "whatever its mode, a document with an access list gives group and others nothing" (
  permissions: Permissions,
  is_copied: Bool,
) {
  in_office(() => {
    set_mode("a.wpd", permissions | 0o600)
    report_attribute(each("system.posix_acl_access", "system.nfs4_acl"))
    main_host().edit_disk(disk => { disk.default_umask = 0 })
    expect convert(if is_copied { "a.wpd --from txt" } else { "a.wpd" }).exit_code == 0
    expect output_modes() == [0o600, 0o600]
  })
}

test "another attribute is no access list, and a disk that has no attributes has none" {
  in_office(() => {
    if each(true, false) {
      report_attribute("user.posix_acl_access")
    } else {
      FileInfo.read_attributes.answer_next(:failed(:unsupported))
    }

    expect convert("a.wpd").exit_code == 0 and output_modes() == [0o644, 0o644]
  })
}

test "a document fails if it can't be told whether it has an access list" {
  in_office(() => {
    FileInfo.read_attributes.answer_next(:failed(:other))
    expect convert("a.wpd").exit_code == 1 and output_modes().is_empty()
  })
}

// Looks whenever the program waits, as it does for each sync, until it exits.
fn expect_to_stay_private(process: HostProcess) {
  while process.exit_code() is none {
    expect output_modes().all(mode => mode == 0o600)
    wait(1ms)
  }
}

test "no draft is ever more open than its document, even if an open file takes its name" {
  in_office(() => {
    if each(true, false) {
      set_mode("a.wpd", 0o600)
    } else {
      report_attribute("system.posix_acl_access")
    }

    path = each("out/a.wpd.txt", "out/a.wpd.txt.note")
    process = start_converting("a.wpd")
    _ = at_each_file_operation(
      () => expect_to_stay_private(process),
      () => {
        expect output_modes().all(mode => mode == 0o600)
        save_own_work(path)
      },
    )
  })
}
