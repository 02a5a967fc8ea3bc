// The command line: its options, its plans and the files that it refuses.
import server/scenarios { CommandResult, read_file, run_command, write_file }
import ./helpers { convert, refusal }
import ./office { as_saved, cheapest_route, direct_route, in_office, office_drawer }

with scenarios

fn plan(arguments: Str) -> CommandResult { run_command("--drawer drawer --plan {arguments}") }

test "a plan shows the cheapest route that's allowed" {
  in_office(() => {
    expect plan("a.wpd") == CommandResult { stdout: cheapest_route + "\n" }
    expect plan("a.wpd --keep page-numbers") == CommandResult { stdout: direct_route + "\n" }
    expect plan("a.wpd --without unrtf") == CommandResult { stdout: direct_route + "\n" }
  })
}

test "a file with no route is told why" {
  in_office(() => {
    expect plan("a.wpd --to doc") == refusal(1, "a.wpd: no route from wpd to doc")
    expect plan("a.wpd --keep page-numbers --without wpd2txt") == refusal(
      1,
      "a.wpd: no route from wpd to txt without wpd2txt keeps all that you require "
        + "(the cheapest would lose page-numbers)",
    )
  })
}

test "every --keep counts, wherever it stands and for each file" {
  in_office(() => {
    write_file("b.wpd", "WPC claim 2")
    result = convert(
      each(
        "--keep page-numbers --keep tracked-changes a.wpd b.wpd",
        "--keep=tracked-changes a.wpd b.wpd --keep=page-numbers",
        "a.wpd --keep page-numbers b.wpd --keep tracked-changes --keep page-numbers",
      )
    )

    reason = "no route from wpd to txt keeps all that you require "
      + "(the cheapest would lose page-numbers)"
    expect result.exit_code == 1 and Exec.calls.is_empty()
    expect result.stderr == "readable: a.wpd: {reason}\nreadable: b.wpd: {reason}\n"
  })
}

test "a note says what was required and what was left out" {
  in_office(() => {
    expect convert("a.wpd --keep page-numbers --without unrtf --without wpd2rtf").exit_code == 0
    expect read_file("out/a.wpd.txt.note")
      == as_saved("{direct_route}Required: page-numbers\nLeft out: unrtf, wpd2rtf\n")
  })
}

test "a file that can't be identified needs --from" {
  in_office(() => {
    write_file("empty", "")
    expect plan("empty")
      == refusal(1, "empty: it begins like no format in the drawer, so name one with --from")
    expect plan("memo") == refusal(1, "memo: it could be doc or xls, so choose with --from")
    expect plan("memo --from rtf").stdout.contains("Route: rtf to txt")
  })
}

test "one bad file doesn't stop the others" {
  in_office(() => {
    expect plan("gone a.wpd") == CommandResult {
      ..refusal(1, "gone: no such file or folder"),
      stdout: cheapest_route + "\n",
    }
  })
}

test "a misspelled option or a bad drawer stops everything" {
  in_office(() => {
    expect plan("a.wpd --keep pages") == refusal(2, "the drawer has no feature called `pages`")
    expect plan("a.wpd --keep page-numbers --keep changes")
      == refusal(2, "the drawer has no feature called `changes`")
    expect plan("a.wpd --to text") == refusal(2, "the drawer has no format called `text`")
    expect plan("a.wpd --from wp") == refusal(2, "the drawer has no format called `wp`")
    expect plan("a.wpd --without x") == refusal(2, "the drawer has no converter called `x`")

    write_file("drawer", "format txt\nends 00")
    expect plan("a.wpd") == refusal(2, "drawer:2: a format has no `ends`")

    write_file("drawer", office_drawer + " # plain")
    result = convert("a.wpd")
    expect result.exit_code == 2 and result.stderr.contains("drawer:30: ") and Exec.calls.is_empty()
  })
}

test "--max-output takes only a whole number above 0" {
  in_office(() => {
    result = convert("a.wpd --max-output=" + each("0", "-1", "1.5", "1e3", "10k", "ten", ""))
    expect result.exit_code == 2
      and result.stderr.contains("--max-output")
      and Exec.calls.is_empty()
  })
}

test "it takes --into or --plan, and a plan runs nothing" {
  in_office(() => {
    result = run_command("--drawer drawer a.wpd " + each("", "--plan --into out"))
    expect result.exit_code == 2 and result.stderr.contains("give either --into or --plan")
    expect plan("a.wpd").exit_code == 0 and Exec.calls.is_empty()
  })
}

test "a folder, or a file that isn't the text that it's said to be, is refused" {
  in_office(() => {
    write_file("box/scan", "\u{c}")
    expect convert("box") == refusal(1, "box: it's a folder")
    expect convert("box/scan --from txt")
      == refusal(1, "box/scan: it should already be txt, but is blank")
    expect read_file("out/scan.txt") is none and read_file("out/scan.txt.note") is none
  })
}
