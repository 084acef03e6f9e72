// Tells whether a link leads out of a named folder, by reading the links on its way.
//
// It's the runtime that keeps the program inside the folder. But when that refuses to follow a
// link, it prints advice for programmers, and fails just as it does for a locked file.
import cli
import file_details
import io
import system

// The system gives up after this many, so a loop is left for it to report.
const max_links = 40

// How the way from a link ends. Unless it leads out, the runtime is then asked to follow the link,
// and so has the last word.
table End     | leads_out: Bool {
  inside      | false
  outside     | true
  nowhere     | false  // The link is broken, or is part of a loop.

  // The way leads nowhere once an absolute link has been guessed to start at the folder. So that's
  // taken to be some other folder, whose path has the same names in it.
  wrong_guess | true
  unknown     | false  // An absolute link could start at the folder in several ways.
}

// Whether the way from `link`, a path below `top`, leaves `top` at any point.
pub fn leads_out(top: cli.File, link: Str) -> Bool { follow(top, link).leads_out }

fn follow(top: cli.File, link: Str) -> End {
  // Only the link's last name is left to look at, since the others are folders that were listed.
  var reached = names_in(link), link_count = 0, dead_end = End.nowhere
  var ahead = reached.split_off(reached.size - 1)
  while ahead.pop() is some(name) {
    if name == ".." {
      if reached.pop() is none { return :outside }
      continue
    }

    reached.push(name)
    path = top.path().inside(reached.join("/")) else panic("these are plain names")
    stat = io.stat_no_follow(path) else return dead_end
    if stat.kind is :folder { continue }
    if stat.kind is not :link { return :inside }
    if link_count == max_links { return dead_end }
    link_count += 1
    _ = reached.pop()

    target = system.decode_file_name(file_details.link_target(path))
    var names = names_in(target)
    if target.starts_with("/") {
      match start_of(top, names) {
        :known(size) => names.remove_range(0, size)
        :guessed(size) => {
          names.remove_range(0, size)
          dead_end = :wrong_guess
        }
        :several_guesses => return :unknown
        :outside => return :outside
      }

      reached.clear()
    }

    ahead.append(names.reversed())
  }

  :inside
}

// How many of an absolute path's first names stand for the folder.
type Start = known(Size) | guessed(Size) | several_guesses | outside

// As the runtime does, this knows the folder by its real path, and by the path that was typed.
fn start_of(top: cli.File, names: [Text]) -> Start {
  (real, typed) = (names_in(io.real_path(top.path())), names_in(top.text()))
  if names.first_items(real.size) == real { return :known(real.size) }
  if top.text().starts_with("/") {
    return if names.first_items(typed.size) == typed { :known(typed.size) } else { :outside }
  }

  // A relative path comes after the working folder's, which the program may not look up. Together
  // they're just the real path, unless there's a link among the names that were typed.
  if typed.size <= 1 and io.stat_no_follow(top.path())?.kind != :link { return :outside }

  var start = Start.outside
  for end in typed.size..=names.size {
    if names[end - typed.size..end] != typed { continue }
    start = if start is :outside { :guessed(end) } else { :several_guesses }
  }

  start
}

fn names_in(path: Str) -> List<Text> {
  path.split('/').filter(name => name != "" and name != ".").map(name => copy name)
}
