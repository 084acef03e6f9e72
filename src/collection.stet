// Gathers the charts in the files and folders that the user named.
import cli
import cores
import io
import ./charts
import ./index { Entry }
import ./keys
import ./records

const extension = ".chart"

pub data Collection {
  charts: List<Entry>,
  file_count: Size,
  problems: List<Text>,  // A message for each file that couldn't be read.
}

// The name is for messages and reports.
data Source { name: Text, path: Path }

pub fn read(named: [cli.File]) -> Collection {
  sources = list_sources(named)
  var collection = Collection { charts: [], file_count: sources.size, problems: [] }
  for outcome in take cores.map(sources, read_source) {
    match take outcome {
      :read(found) => collection.charts.append(found)
      :failed(message) => collection.problems.push(message)
    }
  }

  collection
}

fn list_sources(named: [cli.File]) -> List<Source> {
  var sources = List<Source>()
  for operand in named {
    if io.stat(operand.path())?.kind != :folder {
      sources.push(Source { name: operand.text(), path: operand.path() })
      continue
    }

    folder = operand.text().trim_suffix("/")
    for entry in io.walk(operand.path(), below => not is_hidden(below)) {
      if entry.stat.kind is :folder or is_hidden(entry.name) { continue }
      if entry.name.bytes.ends_with_no_case_ascii(extension) {
        sources.push(Source { name: "{folder}/{entry.name}", path: entry.path })
      }
    }
  }

  // A file that's reached by two names is read once, or its finds would be doubled. One that's
  // missing is kept, so that reading it reports that.
  var seen = Set<(Int, Int)>()
  sources.filter(source => {
    stat = io.stat(source.path) else return true
    seen.add((stat.device, stat.inode))
  })
}

fn is_hidden(path: Str) -> Bool { path.starts_with(".") or path.contains("/.") }

type Outcome = read(List<Entry>) | failed(Text)

fn read_source(source: Source) -> Outcome {
  text = io.reader(source.path).read_all() catch e { return :failed("{source.name}: {e.reason}") }
  found = charts.parse(text) catch e { return :failed("{source.name}:{e.line}: {e.problem}") }
  var lister = keys.Lister.new()
  :read(found.map(chart => Entry.of(records.pack(chart, source.name), edit lister)))
}
