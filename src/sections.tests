import random
import system { FakeDisk }

with Fs, Disk, FileInfo, FileControl = FakeDisk.new()

// Returns a file with one section and a root, and that section.
fn sample() -> (List<u8>, Section) {
  var file = List<u8>()
  var writer = start(piece => file.extend(piece))
  section = writer.add("stars", piece => file.extend(piece))
  writer.finish("root", piece => file.extend(piece))
  (file, section)
}

fn read_both(file: [u8], section: Section) -> List<u8> {
  io.save("index", file)
  reader = open("index")
  reader.root() + reader.read(section)
}

test "sections read back" {
  (file, section) = sample()
  expect read_both(file, section) == "rootstars".bytes
}

test "a change to any byte is noticed" {
  (file, section) = sample()
  for at in 0..file.size {
    var changed = copy file
    changed[at] ^= 4
    if at < signature.size {
      expect read_both(changed, section) fails Unreadable.not_an_index
    } else {
      expect read_both(changed, section) fails Unreadable.damaged
    }
  }
}

test "a file that's cut short or has grown is refused" {
  (file, section) = sample()
  for size in signature.size..file.size {
    expect read_both(file[..size], section) fails Unreadable.damaged
  }

  expect read_both(file + [0], section) fails Unreadable.damaged
}

test "a section can't be larger than the file" {
  (file, section) = sample()
  expect read_both(file, Section { ..section, size: 1 << 50 }) fails Unreadable.damaged
}

test "many sections are read together, in any order, and each is checked" (seed: u64) {
  var rng = random.new(seed), file = List<u8>()
  var writer = start(piece => file.extend(piece))
  all = List.filled_by(8, i => {
    contents = List.filled([0, 3, 100, max_gap + 1, max_span / 2][rng.below(5)], u8(i))
    (writer.add(contents, piece => file.extend(piece)), contents)
  })

  var wanted = List.filled_by(rng.below(8), _ => all[rng.below(8)])
  if rng.below(2) == 0 { wanted.sort_by_int(item => item.0.at) }
  var contents = List<List<u8>>()
  of_bytes(file).read_each(
    wanted,
    item => item.0,
    (_, checked) => { contents.push(checked.bytes[..checked.section.size]) },
  )

  expect contents == wanted.map(item => item.1)

  (changed, _) = wanted.last_where(item => item.0.size > 0) else return
  file[changed.at + rng.below(changed.size)] ^= 1
  expect of_bytes(file).read_each(wanted, item => item.0, (_, _) => {}) fails Unreadable.damaged
}

test "a file that's cut short once it's open is refused" {
  (file, section) = sample()
  io.save("index", file)
  reader = open("index")
  io.open_to_write("index").resize(section.at + 2)
  expect reader.read(section) fails Unreadable.damaged
  expect reader.read_each([section], each => each, (_, _) => {}) fails Unreadable.damaged
}
