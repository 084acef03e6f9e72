// Tells whether a link leads out of a named folder, by reading the links on its way.
//
// It's the runtime that keeps the program inside the folder. But when that refuses to follow a
// link, it prints advice for programmers, and fails just as it does for a locked file.
import cli
import file_details
import io
import system

// The system gives up after this many, so a loop is left for it to report.
const max_links = 40

// Whether the way from an entry of `folder`, which is below `top`, leaves `top` at any point.
pub fn leads_out(top: cli.File, folder: Str, entry: Str) -> Bool {
  var reached = names_in(folder), ahead = names_in(entry), link_count = 0, is_guess = false
  while ahead.pop() is some(name) {
    if name == ".." {
      if reached.pop() is none { return true }
      continue
    }

    reached.push(name)
    path = top.path().inside(reached.join("/")) else panic("these are plain names")
    stat = io.stat_no_follow(path) else return is_guess
    if stat.kind is :folder { continue }
    if stat.kind is not :link { return false }
    if link_count == max_links { return is_guess }
    link_count += 1
    _ = reached.pop()

    target = system.decode_file_name(file_details.link_target(path))
    var names = names_in(target)
    if target.starts_with("/") {
      start = start_of(top, names)
      (:known(size) | :guessed(size)) = start else return start is :outside
      is_guess = is_guess or start is :guessed(_)
      names.remove_range(0, size)
      reached.clear()
    }

    ahead.append(names.reversed())
  }

  false
}

// How many of an absolute path's first names stand for the folder. A guess that leads to nothing is
// taken to be wrong. If it leads to something, or there are several, the runtime has the last word.
type Start = known(Size) | guessed(Size) | several_guesses | outside

// As the runtime does, this knows the folder by its real path, and by the path that was typed.
fn start_of(top: cli.File, names: [Text]) -> Start {
  (real, typed) = (names_in(io.real_path(top.path())), names_in(top.text()))
  if names.first_items(real.size) == real { return :known(real.size) }
  if top.text().starts_with("/") {
    return if names.first_items(typed.size) == typed { :known(typed.size) } else { :outside }
  }

  // A relative path comes after the working folder's, which the program may not look up. Together
  // they're just the real path, unless there's a link among the names that were typed.
  if typed.size <= 1 and io.stat_no_follow(top.path())?.kind != :link { return :outside }

  var start = Start.outside
  for end in typed.size..=names.size {
    if names[end - typed.size..end] != typed { continue }
    start = if start is :outside { :guessed(end) } else { :several_guesses }
  }

  start
}

fn names_in(path: Str) -> List<Text> {
  path.split('/').filter(name => name != "" and name != ".").map(name => copy name)
}
