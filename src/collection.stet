// Lists the chart files in the files and folders that the user named.
import cli
import cores
import io
import ./links

const extension = ".chart"

// A file that was named, or one that's below a folder that was.
pub data Source {
  operand: Size,  // Which of the named ones.
  below: Text,    // Empty for a file that was named itself.
  size: Size,     // As it was listed.
}

// For messages and reports.
pub fn Source.name(self, named: [cli.File]) -> Text { name_below(named[@operand], @below) }

pub fn Source.path(self, named: [cli.File]) -> Path { path_below(named[@operand], @below) }

fn name_below(operand: cli.File, below: Str) -> Text {
  if below.is_empty() { operand.text() } else { "{operand.text().trim_suffix("/")}/{below}" }
}

fn path_below(operand: cli.File, below: Str) -> Path {
  if below.is_empty() { return operand.path() }
  operand.path().inside(below) else panic("its names are from listings")
}

pub data Collection {
  sources: List<Source> = [],
  problems: List<Text> = [],  // A message for each file or folder that couldn't be looked at.
}

pub fn list(named: [cli.File]) -> Collection {
  claim if succeeds and result.problems.is_empty() { has_listed_well() }

  var all = Collection {}, seen = Set<(Int, Int)>()
  for number, operand in named {
    stat = io.stat(operand.path()) catch e {
      all.problems.push("{operand.text()}: {e.reason}")
      continue
    }

    found = if stat?.kind == :folder {
      list_tree(operand, edit all.problems)
    } else {
      [Found.of("", stat)]
    }

    all.sources.reserve(found.size)
    for file in take found {
      // A file that's reached by two names is read once, or its finds would be doubled. One that's
      // missing is kept, so that reading it reports that.
      if file.identity is some(identity) and not seen.add(identity) { continue }
      all.sources.push(Source { operand: number, below: file.below, size: file.size })
    }
  }

  all
}

// So far, each file could be looked up, no link led out, and each folder could be listed unless it
// had gone.
pub spec fn has_listed_well() -> Bool {
  io.stat never failed
    and every io.list(_) failed e { e.reason is :missing }
    and links.leads_out never failed
    and every links.leads_out(_, _) returned is_out { not is_out }
}

data Found { below: Text, size: Size, identity: (Int, Int)? }

fn Found.of(take below: Text, stat: io.Stat?) -> Found {
  Found { below, size: max(stat?.size else 0, 0), identity: stat.map(it => (it.device, it.inode)) }
}

// Returns the chart files below a folder, sorted by their paths. Each level of folders is listed on
// all cores, since looking up every file takes a good part of the time that reading it does.
fn list_tree(top: cli.File, edit problems: List<Text>) -> List<Found> {
  claim if succeeds and problems.is_empty() { (old problems).is_empty() and has_listed_well() }

  var files = List<Found>(), folders: List<Text> = [""]
  while not folders.is_empty() {
    level = list_level(top, folders)
    problems.append(level.problems)
    files.append(level.files)
    folders = level.folders
  }

  files.sort_with((a, b) => a.below < b.below)
  files
}

data Listing { files: List<Found> = [], folders: List<Text> = [], problems: List<Text> = [] }

fn Listing.add(edit self, take other: Listing) {
  claim @problems == old @problems + (old other).problems

  @files.append(other.files)
  @folders.append(other.folders)
  @problems.append(other.problems)
}

fn list_level(top: cli.File, folders: [Text]) -> Listing {
  claim if succeeds and result.problems.is_empty() { has_listed_well() }

  cores.fold(folders, :in_order, Listing {}, folder => list_folder(top, folder), Listing.add)
}

fn list_folder(top: cli.File, folder: Str) -> Listing {
  claim if result.problems.is_empty() { has_listed_well() }

  // A folder that has gone since it was listed is passed over.
  entries = io.list(path_below(top, folder)) catch e {
    if e.reason is :missing and not folder.is_empty() { return Listing {} }
    return Listing { problems: ["{name_below(top, folder)}: {e.reason}"] }
  }

  var listing = Listing {}
  for entry in entries {
    if entry.name.starts_with(".") { continue }
    below = if folder.is_empty() { entry.name } else { "{folder}/{entry.name}" }
    is_chart = entry.name.bytes.ends_with_no_case_ascii(extension)
    match entry.stat.kind {
      :folder => listing.folders.push(below)
      :file => if is_chart { listing.files.push(Found.of(below, entry.stat)) }
      else => if is_chart { listing.add_link(top, below) }
    }
  }

  listing
}

// Adds the file that a link leads to, and passes over a folder. Anything else that's neither a file
// nor a folder, such as a pipe, leads to itself.
fn Listing.add_link(edit self, top: cli.File, take below: Text) {
  claim if @problems.is_empty() { (old @problems).is_empty() and has_listed_well() }

  stat = {
    if links.leads_out(top, below) {
      @problems.push("{name_below(top, below)}: this link leads out of the folder")
      return
    }

    io.stat(path_below(top, below))
  } catch e {
    @problems.push("{name_below(top, below)}: {e.reason}")
    return
  }

  if stat?.kind != :folder { @files.push(Found.of(below, stat)) }
}
