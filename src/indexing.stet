// Reads chart files on all cores, and writes their index as they come.
import cli
import cores
import file_changes { Writer }
import io
import ./collection { Collection, Source }
import ./index { Builder, Entry }
import ./keys { Lister }
import ./quick_charts
import ./sections

// A core reads files of about this many bytes at a time. Opening one counts as `bytes_per_file`.
const batch_size = 256 * 1024
const bytes_per_file = 2 * 1024

pub data Summary { chart_count: Size, stitch_count: Size, file_count: Size }

// Why no index was written.
pub type Refusal =
  | bad_files(List<Text>)  // A message for each file that couldn't be read.
  | no_charts
  | not_an_index  // Some other file has its name.

// Replaces the file at `path` with an index, or fails and leaves it as it was.
pub fn save(path: Path, named: [cli.File]) -> Summary {
  claim never uses files except [files.read, file_changes.save_by_writer, Writer.add, Writer.sync]
  claim before file_changes.save_by_writer(saved, _, _) {
    saved == path and may_replace(path) returned true
  }

  // The new index takes the old one's place only once it has been written in full, and only if
  // there was no problem with any file.
  claim before Disk.publish(_, _, _) {
    write returned _ and collection.has_listed_well() and has_read_well()
  }

  // Indexing may take a while, so what's replaced is checked again once that's done.
  claim before Disk.publish(_, _, _) {
    after write returned _ { may_replace(path) returned true }
  }

  if not may_replace(path) { fail Refusal.not_an_index }

  Collection { sources, problems } = collection.list(named)
  if not problems.is_empty() {
    fail Refusal.bad_files(problems + problems_in(named, sources))
  }

  var summary: Summary? = none, has_started = false
  file_changes.save_by_writer(path, (edit out) => {
    has_started = true
    summary = write(edit out, named, sources)

    // Syncing is slow, so it's done first, and little time is left between the check and the
    // rename.
    out.sync()
    if not may_replace(path) { fail Refusal.not_an_index }
  }) catch io.Error(e) {
    // The charts' mistakes come first, even if there's nowhere to save their index.
    if not has_started { refuse_if_bad(sources, problems_in(named, sources)) }
    fail e
  }

  summary else panic("the save succeeded")
}

// A slip such as `--out *.chart` mustn't cost anyone a chart.
fn may_replace(path: Path) -> Bool {
  stat = io.stat(path) else return true
  stat.kind is :file and (stat.size == 0 or sections.is_index(io.open(path)))
}

// No file so far was unreadable or had a mistake in it, and each gave a chart.
spec fn has_read_well() -> Bool {
  io.read never failed
    and quick_charts.records_of never failed
    and every quick_charts.records_of(_, _) returned found { found.size > 0 }
}

fn write(edit out: Writer, named: [cli.File], sources: [Source]) -> Summary {
  // An index that lacked some of the charts would silently miss their motifs.
  claim if succeeds { refuse_if_bad returned _ }
  claim if succeeds { has_read_well() }

  builder = Builder.start(bytes => out.add(bytes))
  draft = read_all(Draft { out: out.take(), builder, problems: [] }, named, sources)
  Draft { out: written, builder: filled, problems } = take draft
  out = written
  refuse_if_bad(sources, problems)

  var finished = filled
  finished.finish(bytes => out.add(bytes))
  Summary {
    chart_count: finished.chart_count,
    stitch_count: finished.stitch_count,
    file_count: sources.size,
  }
}

// A file that gives no chart is a problem, so there are no charts only if there are no files.
fn refuse_if_bad(sources: [Source], problems: [Text]) {
  claim succeeds == (problems.is_empty() and not sources.is_empty())

  if not problems.is_empty() { fail Refusal.bad_files(problems) }
  if sources.is_empty() { fail Refusal.no_charts }
}

// Reads the files only to report what's wrong with them.
fn problems_in(named: [cli.File], sources: [Source]) -> List<Text> {
  batches(sources).flat_map(batch => read(named, sources, batch).problems)
}

type Draft { out: Writer, builder: Builder, problems: List<Text> }

fn read_all(take start: Draft, named: [cli.File], sources: [Source]) -> Draft {
  // Every problem gets on the list, whichever core meets it.
  claim if succeeds and result.problems.is_empty() { has_read_well() }

  cores.fold(batches(sources), :in_order, start, batch => read(named, sources, batch), Draft.add)
}

fn Draft.add(edit self, take batch: Batch) {
  claim @problems == old @problems + (old batch).problems

  @problems.extend(batch.problems)
  if not @problems.is_empty() { return }

  // Once a write has failed, so does each later one. So the failure is reported when the index is
  // finished, and until then the charts can still be checked.
  for entry in batch.entries {
    @builder.add(entry, bytes => @out.add(bytes) catch _ {})
  }
}

// Returns where each batch of the sources starts and ends.
fn batches(sources: [Source]) -> List<(Size, Size)> {
  // No source is left out.
  claim (result.last()?.1 else 0) == sources.size
  claim every i, range in result {
    range.0 == if i == 0 { 0 } else { result[i - 1].1 }
  }

  var ranges = List<(Size, Size)>(), start = 0, size = 0
  for number, source in sources {
    size += source.size + bytes_per_file
    if size >= batch_size or number == sources.size - 1 {
      ranges.push((start, number + 1))
      (start, size) = (number + 1, 0)
    }
  }

  ranges
}

data Batch { entries: List<Entry> = [], problems: List<Text> = [] }

fn read(named: [cli.File], sources: [Source], range: (Size, Size)) -> Batch {
  // Each file is read, and there's a problem exactly if one is unreadable, has a mistake or has no
  // charts.
  claim io.read.calls.size == range.1 - range.0
  claim result.problems.is_empty() == has_read_well()

  var batch = Batch {}, lister = Lister.new()
  for source in sources[range.0..range.1] {
    name = source.name(named)
    text = io.read(source.path(named)) catch e {
      batch.problems.push("{name}: {e.reason}")
      continue
    }

    found = quick_charts.records_of(text, name) catch e {
      batch.problems.push("{name}:{e.line}: {e.problem}")
      continue
    }

    if found.is_empty() { batch.problems.push("{name}: this file has no charts") }
    for record in take found { batch.entries.push(Entry.of(record, edit lister)) }
  }

  batch
}
