// The command line: reads the options and the drawer, and then takes each file in turn.
import cli
import exec
import file_changes
import io
import printf
import sockets
import system
import tasks
import ./attempt { BadOriginal }
import ./conversion { NoRoute }
import ./delivery
import ./drawer { Converter, Drawer }
import ./inspection { ByteLimit }
import ./notes
import ./original { Original, Unidentified }
import ./pipeline { Conditions }
import ./pipes { PipeFault }
import ./resume
import ./routes { Request }
import ./wording
import ./working_folder { NotPrivate }

// Converts each FILE by the least lossy chain of the drawer's converters.
data Options {
  files: Files,
  drawer: cli.File,  // the list of formats and converters
  into: cli.File?,  // the folder for the results and their notes
  plan: Bool,  // only show the routes
  resume: Bool,  // pass over the files that are already done
  to: Text = "txt",  // the format to end in
  from: Text?,  // the format of the files, in place of what their opening bytes say
  keep: List<Text>,  // a feature that mustn't be lost
  without: List<Text>,  // a converter to leave out
  timeout: TimeLimit = 10m,  // how long one converter may take
  max_output: ByteLimit = 1_000_000_000,  // how much one converter may write
}
  where plan == (into is none), "give either --into or --plan",
    not (resume and plan), "--resume goes with --into, and not with --plan"

type Files = List<cli.File> where it.size > 0
type TimeLimit = Duration where it > 0s, "has to be more than 0"

Options is cli.Cli {
  files as "FILE",
  drawer as "--drawer FILE",
  into as "--into FOLDER",
  to as "--to FORMAT",
  from as "--from FORMAT",
  keep as "--keep FEATURE",
  without as "--without CONVERTER",
  max_output as "--max-output BYTES"
}

spec fn keeps_what_was_asked(route: [Converter]) -> Bool {
  any cli.read<Options> returned options {
    every link in route {
      every feature in options.keep { not link.loses.has(feature) }
    }
  }
}

// No chain is run, and no route is shown, that loses a feature that any --keep names.
claim before pipeline.run(leg, _, _, _, _) { keeps_what_was_asked(leg) }
claim before notes.route_summary(_, _, route) { keeps_what_was_asked(route) }
claim never uses programs except [pipeline.run]

// Every chain is held to the limit that --max-output gives.
claim before pipeline.run(_, _, _, _, conditions) {
  any cli.read<Options> returned options { conditions.max_output == options.max_output }
}

// Outside a delivery and a working folder, it only makes the output folder and writes to files that
// have no name.
claim never uses files except [
  files.read,
  io.Folder.open_or_create,
  file_changes.create_unnamed,
  io.File.add,
  delivery.deliver,
  working_folder.create,
  working_folder.WorkingFolder.write_input,
  working_folder.WorkingFolder.open_output,
  working_folder.WorkingFolder.is_output_over,
  working_folder.WorkingFolder.remove,
  working_folder.remove_leftovers,
  exec.start,
]

// Starting a converter can open files for it, but just to read.
claim before exec.start(_, streams) {
  streams.input is :pipe | :discard | :file(_, :read)
    and streams.output is :pipe | :discard
    and streams.error is :pipe
}

// Whether this is just what the command line asks for, of the drawer and the document last read.
spec fn is_as_asked(request: Request, converters: [Converter]) -> Bool {
  any cli.read<Options> returned options {
    request.to == options.to and request.keep == options.keep and request.without == options.without
  }
    and request.dead_ends.is_empty()
    and request.given_up.is_empty()
    and any drawer.parse returned parsed { parsed.converters == converters }
    and last original.examine returned examined
    and examined.format == request.from
}

spec fn is_last_examined(document: Original) -> Bool {
  last original.examine returned examined and identical(examined, document)
}

claim before show_plan(_, request, tools) { is_as_asked(request, tools.converters) }

// A conversion goes by this very document, and so by its format and its permissions.
claim before conversion.convert(document, request, tools, _, _, _) {
  is_as_asked(request, tools.converters) and is_last_examined(document)
}

// Whether a file is done is judged by all that this run requires, and by this very document.
claim before resume.find_delivered(_, document, request) {
  any cli.read<Options> returned options {
    options.resume and request.to == options.to and request.keep == options.keep
  } and is_last_examined(document)
}

// Why nothing can be done for any of the files.
type BadSetup { message: Text }

fn load_drawer(options: Options) -> Drawer {
  text = io.read_text(options.drawer.path()) catch e { fail BadSetup { message: e.unquoted() } }
  loaded = drawer.parse(text) catch e {
    fail BadSetup { message: "{options.drawer.text()}:{e.line_number}: {e.message}" }
  }

  check_declared("format", options.to, loaded.format(options.to) is not none)
  if options.from is some(name) {
    check_declared("format", name, loaded.format(name) is not none)
  }

  for name in options.keep { check_declared("feature", name, loaded.features.has(name)) }
  for name in options.without {
    check_declared("converter", name, loaded.has_converter(name))
  }

  loaded
}

fn check_declared(kind: Str, name: Str, is_declared: Bool) {
  if not is_declared {
    fail BadSetup { message: "the drawer has no {kind} called `{name}`" }
  }
}

fn show_plan(file_name: Str, request: Request, tools: Drawer) {
  claim before Console.print(text) {
    routes.cheapest(tools.converters, request) is some(route)
      and text == notes.route_summary(file_name, request, route)
  }

  claim fails == (routes.cheapest(tools.converters, request) is none)

  route = routes.cheapest(tools.converters, request) else fail NoRoute { request }
  Console.print(notes.route_summary(file_name, request, route))
}

fn handle_file(file: cli.File, tools: Drawer, options: Options) {
  // A file that's passed over starts no converter, and nothing is written for it.
  claim if resume.find_delivered returned some(_) { succeeds and conversion.convert never called }

  claim never uses files except [files.read, conversion.convert]
  claim never uses programs except [conversion.convert]

  // Any other is converted as usual.
  claim after resume.find_delivered returned none { conversion.convert called }

  document = original.examine(file, tools.formats, options.from)
  request = Request {
    from: document.format,
    to: options.to,
    keep: options.keep,
    without: options.without,
  }

  into = options.into else return show_plan(document.name, request, tools)
  if options.resume and resume.find_delivered(into.path(), document, request) is some(earlier) {
    note = notes.printable(earlier.note)
    Console.print("{note}Delivered earlier: {printf.replace_control_chars(earlier.path)}\n")
    return
  }

  // Converters run in the drawer's folder, so that it can name the scripts that are kept beside it.
  conditions = Conditions {
    folder: "{options.drawer.setting().parent_folder()}",
    time_limit: options.timeout,
    max_output: options.max_output,
  }

  (delivered, note) = conversion.convert(
    document,
    request,
    tools,
    into.path(),
    conditions,
    breakdown => complain("{file.text()}: {wording.describe(breakdown)}"),
  )
  Console.print("{note}Delivered: {printf.replace_control_chars(delivered)}\n")
}

fn complain(message: Str) { Log.line("readable: {system.unquoted_line(message)}") }

fn handle_files(tools: Drawer, options: Options) -> u8 {
  if options.into is some(into) {
    working_folder.remove_leftovers(into.path(), error => {
      if error.reason is not :canceled { complain("couldn't clear up: {error.unquoted()}") }
    })
  }

  var exit_code: u8 = 0
  for file in options.files {
    handle_file(file, tools, options) catch e {
      reason: Text = match e {
        io.Error(error) if error.reason is :canceled => "interrupted"
        io.Error(error) if error.path == file.text() => "{error.reason}"
        io.Error(error) => error.unquoted()
        Unidentified(:unknown) => "it begins like no format in the drawer, so name one with --from"
        Unidentified(:ambiguous(names)) => "it could be {names.join(" or ")}, so choose with --from"
        BadOriginal(bad) => "it should already be {options.to}, but {bad.flaw.description()}"
        NotPrivate(_) => "the results folder's disk would let others read the working files"
        PipeFault(_) => "the system reported an error on a converter's pipe"
        NoRoute(failure) => wording.why_no_route(tools.converters, failure.request)
      }

      complain("{file.text()}: {reason}")
      exit_code = 1
    }

    if tasks.is_canceled() { return 1 }
  }

  exit_code
}

fn main() -> u8 {
  options = cli.read<Options>("readable") catch e { return cli.report(e) }
  tools = load_drawer(options) catch e {
    complain(e.message)
    return 2
  }

  // A signal stops the converters, and gives them a chance to remove their temporary files.
  (exit_code, received) =
    sockets.until_signal([:int, :term, :hup], 10s, () => handle_files(tools, options))
  if received is some(signal) { Signals.exit_with_signal(signal) }
  exit_code
}
