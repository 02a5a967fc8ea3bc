import cli
import exec { Script }
import server/scenarios { run_command, start_command, wait, write_file }

with scenarios

data Options { file: cli.File, steps: List<Text> }

Options is cli.Cli { file as "FILE", steps as "--step" }

// Tries a route of the programs that are named, and prints the outcome.
fn try_route() -> u8 {
  {
    options = cli.read<Options>("try")
    tools = drawer.parse("format txt\nis text")
    route = options.steps.map(name => Converter {
      name,
      from: "txt",
      to: "txt",
      cost: 1,
      loses: [],
      command: [name],
    })

    document = original.examine(options.file, tools.formats, "txt")
    conditions = Conditions { folder: ".", time_limit: 1m, max_output: 100 }
    match run(route, document, tools, ".", conditions) {
      :finished(product) => Console.print(product.output.read_all().utf8_lossy())
      :broke_down(found) =>
        Console.print("{found.converter.name}: {found.fault}: {found.last_words}")
    }
  } catch e {
    match e {
      BadOriginal(bad) => Console.print(bad.flaw.description())
      io.Error(error) => Console.print("{error.reason.name}")
      else => return 1
    }
  }

  0
}

fn with_converters(scene: fn()) {
  scenarios.run(try_route, autostart: false, files: [("in", "original"), ("blank", " ")], () => {
    Exec.register("good", Script { steps: [:read_to_end, :sleep(10s), :stdout("converted")] })
    Exec.register("bad", Script { code: 4, steps: [:stdout("half"), :stderr("bad block\n")] })
    scene()
  })
}

test "a chain gives a product only if all of it went well" {
  with_converters(() => {
    expect run_command("in --step good --step good").stdout == "converted\n"
    chain = each("--step bad --step good", "--step good --step bad")
    expect run_command("in {chain}").stdout == "bad: it exited with code 4: bad block\n"
  })
}

test "a file that needs no converter is still checked" {
  with_converters(() => {
    expect run_command("in").stdout == "original\n"
    expect run_command("blank").stdout == "is blank\n"
  })
}

test "a file that changes meanwhile gives no product" {
  with_converters(() => {
    process = start_command("in --step good")
    wait(5s)
    write_file("in", "a later draft")
    expect process.wait_for_exit(1m) == 0 and process.stdout() == "changed\n"
  })
}

test "a file that needs no converter is checked all the way through" {
  with_converters(() => {
    write_file("long", "word ".repeat(100_000) + "\0")
    expect run_command("long").stdout == "isn't UTF-8 text\n"
  })
}
