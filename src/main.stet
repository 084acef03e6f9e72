// The command line. As grep does, it exits with 1 if nothing was found, and with 2 for any trouble.
import cli
import io
import system
import ./answer { Form, Wanted }
import ./charts { Chart, Symbol }
import ./easel { Pictures }
import ./index
import ./indexing
import ./loose { Loose, OffCount }
import ./sections

// Finds a motif in colorwork charts, even when it's mirrored or knitted in other colors.
type Command =
  | index(charts: Sources, IndexOptions)  // index chart files, and the .chart files in folders
  | find(index: cli.File, motif: cli.FileOrDash, FindOptions)  // show each place that has the motif

type Sources = List<cli.File> where it.size > 0, "needs at least one file or folder"

data IndexOptions {
  out: cli.File,  // where to save the index
}

data FindOptions {
  margin: Size = 2,   // how many stitches to show around each find
  list: Bool,         // only list the charts
  brief: Bool,        // draw a band's repeats once, and name the others
  any: Text?,         // a character that stands for any stitch in the motif
  off: OffCount = 0,  // how many of the motif's other stitches may differ
}

Command is cli.Cli
IndexOptions is cli.Cli { out as "-o --out" }

FindOptions is cli.Cli {
  margin as "-m --margin N", list as "-l --list", any as "--any C", off as "--off N"
}

// A reason to stop, in words for the user.
data Trouble { message: Text }

fn make_index(sources: [cli.File], out: cli.File) {
  summary = indexing.save(out.path(), sources) catch indexing.Refusal(refusal) {
    message = match refusal {
      :not_an_index => "{out.text()}: this isn't a motif index, so it won't be replaced"
      :no_charts => "there are no charts, so no index was written"
      :bad_files(problems) => {
        for problem in problems { print_error(problem) }
        "no index was written"
      }
    }

    fail Trouble { message }
  }

  chart_count = summary.chart_count.with_noun("chart", "charts")
  stitch_count = summary.stitch_count.with_noun("stitch", "stitches")
  file_count = summary.file_count.with_noun("file", "files")
  io.with_stdout(print => print("Indexed {chart_count} with {stitch_count} from {file_count}.\n"))
}

fn read_wanted(file: cli.FileOrDash, options: FindOptions) -> Wanted {
  mark = if options.any is some(argument) { some(read_mark(argument)) } else { none }
  motif = read_motif(file)
  if options.off == 0 and not motif.palette.any(symbol => mark == symbol) { return :exact(motif) }

  message = "{file.text()}: the motif has only the character that --any names"
  :loose(Loose.of(motif, mark, options.off) else fail Trouble { message })
}

fn read_mark(argument: Str) -> Symbol {
  // A byte that isn't UTF-8 arrives as a character, so this goes back to what was typed.
  charts.lone_stitch(system.raw_name_bytes(argument))
    else fail Trouble { message: "--any must be one character that could be a stitch" }
}

fn read_motif(file: cli.FileOrDash) -> Chart {
  text = io.reader_or_stdin(file.path()).read_all()
  found = charts.parse(text) catch e {
    fail Trouble { message: "{file.text()}:{e.line}: {e.problem}" }
  }

  [motif] = found
    else fail Trouble { message: "{file.text()}: expected one motif, but there are {found.size}" }
  motif
}

// Prints the finds, and returns whether there were any.
fn find_motif(index_file: cli.File, wanted: Wanted, options: FindOptions) -> Bool {
  // Past its signature, the index is only read by the functions that compare checksums.
  claim never uses files except [
    sections.open,
    sections.Reader.root,
    sections.Reader.read_pieces,
    sections.Reader.read_each,
  ]

  pictures = Pictures { margin: options.margin, is_brief: options.brief }
  form: Form = if options.list { :list } else { :pictures(pictures) }
  answer.print(index.open(index_file.path()), wanted, form).find_count > 0
}

fn print_error(message: Str) { io.print_error("motif: {system.unquoted_line(message)}") }

fn run(command: Command) -> u8 {
  claim never uses files except [files.read, indexing.save]
  claim if command is :find(_, _, _) { indexing.save never called }

  match command {
    :index(sources, options) => make_index(sources, options.out)
    :find(index_file, motif_file, options) => {
      has_finds = find_motif(
        index_file,
        read_wanted(motif_file, options),
        options,
      ) catch sections.Unreadable(why) {
        fail Trouble { message: "{index_file.text()}: {why}" }
      }

      if not has_finds { return 1 }
    }
  }

  0
}

fn main() -> u8 {
  command = cli.read<Command>("motif") catch e { return cli.report(e) }
  run(command) catch failure {
    match failure {
      Trouble(trouble) => print_error(trouble.message)
      io.Error(e) => print_error("{e.unquoted()}")
    }

    2
  }
}
