// Lists the chart files in the files and folders that the user named.
import cli
import cores
import io

const extension = ".chart"

// A file that was named, or one that's below a folder that was.
pub data Source {
  operand: Size,  // Which of the named ones.
  below: Text,    // Empty for a file that was named itself.
  size: Size,     // As it was listed.
}

// For messages and reports.
pub fn Source.name(self, named: [cli.File]) -> Text {
  operand = named[@operand].text()
  if @below.is_empty() { operand } else { "{operand.trim_suffix("/")}/{@below}" }
}

pub fn Source.path(self, named: [cli.File]) -> Path { path_below(named[@operand], @below) }

fn path_below(operand: cli.File, below: Str) -> Path {
  if below.is_empty() { return operand.path() }
  operand.path().inside(below) else panic("its names are from listings")
}

pub fn list(named: [cli.File]) -> List<Source> {
  var sources = List<Source>(), seen = Set<(Int, Int)>()
  for number, operand in named {
    stat = io.stat(operand.path())
    found = if stat?.kind == :folder { list_tree(operand) } else { [Found.of("", stat)] }
    sources.reserve(found.size)
    for file in take found {
      // A file that's reached by two names is read once, or its finds would be doubled. One that's
      // missing is kept, so that reading it reports that.
      if file.identity is some(identity) and not seen.add(identity) { continue }
      sources.push(Source { operand: number, below: file.below, size: file.size })
    }
  }

  sources
}

data Found { below: Text, size: Size, identity: (Int, Int)? }

fn Found.of(take below: Text, stat: io.Stat?) -> Found {
  Found { below, size: max(stat?.size else 0, 0), identity: stat.map(it => (it.device, it.inode)) }
}

// Returns the chart files below a folder, sorted by their paths. Each level of folders is listed on
// all cores, since looking up every file takes a good part of the time that reading it does.
fn list_tree(top: cli.File) -> List<Found> {
  var files = List<Found>(), level: List<Text> = [""]
  while not level.is_empty() {
    listings = cores.map(level, below => list_folder(top, below))
    level.clear()
    files.reserve(listings.sum(listing => listing.files.size))
    for listing in take listings {
      files.append(listing.files)
      level.append(listing.folders)
    }
  }

  files.sort_with((a, b) => a.below < b.below)
  files
}

data Listing { files: List<Found> = [], folders: List<Text> = [] }

fn list_folder(top: cli.File, folder: Str) -> Listing {
  var listing = Listing {}

  // A folder that has gone since it was listed is passed over.
  entries = io.list(path_below(top, folder)) catch e {
    if e.reason is :missing and not folder.is_empty() { return listing }
    fail e
  }

  for entry in entries {
    if entry.name.starts_with(".") { continue }
    below = if folder.is_empty() { entry.name } else { "{folder}/{entry.name}" }
    if entry.stat.kind is :folder {
      listing.folders.push(below)
    } else if entry.name.bytes.ends_with_no_case_ascii(extension) {
      stat = if entry.stat.kind is :file {
        some(entry.stat)
      } else {
        io.stat(path_below(top, below))
      }

      listing.files.push(Found.of(below, stat))
    }
  }

  listing
}
