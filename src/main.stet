// The command line. It exits with 2 for any trouble.
import cli
import io
import system
import ./collection
import ./index
import ./sections

// Finds a motif in colorwork charts, even when it's mirrored or knitted in other colors.
type Command =
  | index(charts: Sources, IndexOptions)  // index chart files, and the .chart files in folders

type Sources = List<cli.File> where it.size > 0, "needs at least one file or folder"

data IndexOptions {
  out: cli.File,  // where to save the index
}

Command is cli.Cli
IndexOptions is cli.Cli { out as "-o --out" }

// A reason to stop, in words for the user.
data Trouble { message: Text }

fn make_index(sources: [cli.File], out: cli.File) {
  // An index that lacked some of the charts would silently miss their motifs.
  claim before index.save(_, _) {
    last collection.read returned gathered and gathered.problems.is_empty()
  }

  claim before index.save(_, _) { may_replace returned true }

  if not may_replace(out.path()) {
    fail Trouble { message: "{out.text()}: this isn't a motif index, so it won't be replaced" }
  }

  collection.Collection { charts, file_count, problems } = collection.read(sources)
  for problem in problems { print_error(problem) }
  if not problems.is_empty() { fail Trouble { message: "no index was written" } }
  if charts.is_empty() {
    fail Trouble { message: "there are no charts, so no index was written" }
  }

  stitch_count = charts.sum(chart => chart.stitches.stitch_count())
  summary = "Indexed {charts.size.with_noun("chart", "charts")} with {stitch_count.with_noun("stitch", "stitches")} from {file_count.with_noun("file", "files")}."
  index.save(out.path(), charts)
  Console.print(summary)
}

// A slip such as `--out *.chart` mustn't cost anyone a chart.
fn may_replace(path: Path) -> Bool {
  stat = io.stat(path) else return true
  stat.kind is :file and (stat.size == 0 or sections.has_signature(io.open(path)))
}

fn print_error(message: Str) { io.print_error("motif: {system.unquoted_line(message)}") }

fn run(command: Command) -> u8 {
  match command {
    :index(sources, options) => make_index(sources, options.out)
  }

  0
}

fn main() -> u8 {
  command = cli.read<Command>("motif") catch e { return cli.report(e) }
  run(command) catch failure {
    match failure {
      Trouble(trouble) => print_error(trouble.message)
      io.Error(e) => print_error("{e.unquoted()}")
    }

    2
  }
}
