// formrules SERVER OUT
//
// Reads the Go source below SERVER, and writes OUT/rules.json and OUT/server-only.txt.
import cli
import io
import system
import ./extract
import ./golang { Go }
import ./output { Report }
import ./saving
import ./syntax { Build, Program, SourceFile }

// **The last rules stay** unless all of the source was read and parsed.
claim before saving.save(_, _, _) { analyze returned _ }
claim never uses files except [files.read, saving.save]

// Lifts the checks in a Go server's validators into rules for an offline form.
data Options {
  server: cli.File,        // the folder that has the server's go.mod
  out: cli.File,           // the folder to write rules.json and server-only.txt in
  validators: List<Text>,  // also read this function, as in Server.accept
  tags: List<Text>,        // a build tag that the server is built with
  no_cgo: Bool,            // the server is built with CGO_ENABLED=0
  formats: Bool,           // also check codes, addresses and dates, which needs newer tablets
}

Options is cli.Cli {
  server as "SERVER", out as "OUT", validators as "--validator NAME", tags as "--tag TAG"
}

type Failure = bad_source(Text) | read_failed(Text) | write_failed(Text)

fn last_name(path: Str) -> Str { path.cut_last('/').1 else path }

// These are the names that the go command passes over too.
fn is_hidden(name: Str) -> Bool { name.starts_with(".") or name.starts_with("_") }

// Dependencies are in the folders below vendor/. Any source in it is a package of that name.
fn holds_source(folder: Str) -> Bool {
  name = last_name(folder)
  not is_hidden(name) and name != "testdata" and not "/{folder}".contains("/vendor/")
}

fn is_source(file: Str) -> Bool {
  name = last_name(file)
  name == "go.mod"
    or name.ends_with(".go") and not name.ends_with("_test.go") and not is_hidden(name)
}

fn read_source(server: Path) -> List<SourceFile> {
  var files = List<SourceFile>()
  for entry in io.walk(server, enter: below => holds_source(below)) {
    if entry.stat.kind is not :folder and is_source(entry.name) {
      files.push(SourceFile { name: entry.name, contents: io.read(entry.path) })
    }
  }

  files
}

fn parse(files: [SourceFile], options: Options, knows_formats: Bool) -> Program {
  tags = options.tags.flat_map(given => given.split(',').map(tag => copy tag))
  Go.load(
    files,
    Build { tags, has_cgo: not options.no_cgo },
    options.validators,
    knows_formats,
  ) catch e {
    fail Failure.bad_source(e.message)
  }
}

fn analyze(options: Options) -> List<Report> {
  claim if succeeds {
    io.walk returned _ and io.read never failed and Go.load returned _ and Go.load never failed
  }

  files = read_source(options.server.path()) catch e { fail Failure.read_failed("{e}") }
  program = parse(files, options, knows_formats: false)
  if program.validators.is_empty() {
    fail Failure.bad_source("found no function whose name starts with Validate; try --validator")
  }

  if not options.formats { return extract.reports(program) }
  extract.reports_with_formats(program, parse(files, options, knows_formats: true))
}

fn run(options: Options) {
  reports = analyze(options)
  (rules, list) = (output.rule_file(reports, options.formats), output.server_only_list(reports))
  saving.save(options.out.path(), rules, list) catch e { fail Failure.write_failed("{e}") }
  for report in reports { Console.print(report.tally()) }
}

fn report_error(exit_code: u8, message: Str) -> u8 {
  io.report(exit_code, "formrules: {system.unquoted_line(message)}")
}

fn main() -> u8 {
  options = cli.read<Options>("formrules") catch e { return cli.report(e) }
  run(options) catch failure {
    return match failure {
      :bad_source(message) => report_error(1, message)
      :read_failed(message) => report_error(2, message)
      :write_failed(message) => report_error(3, message)
    }
  }

  0
}
