// These tests run the real main on a simulated machine.
import crc
import file_details
import server/scenarios {
  CommandResult, check_all_or_nothing, check_concurrent, read_file, read_file_bytes, run_command,
  write_file,
}

const mittens = """
  round: Cuff
  #...#.
  .#.#..
  ..#...

  flat: Thumb
  xxxxxxx
  xxxoxxx
  xxoxoxx
  xoxxxox
  xxxxxxx
  """

fn with_tool(scene: fn()) {
  files = [
    ("charts/mittens.chart", mittens),
    ("charts/old/dot.CHART", "#"),
    ("vee", "a...a\n.a.a.\n..a..\n"),
  ]
  scenarios.run(main, autostart: false, files: files.map(x => (x.0, x.1.bytes)), scene)
}

fn trouble(stderr: Str) -> CommandResult { CommandResult { exit_code: 2, stderr } }

const indexed = CommandResult { stdout: "Indexed 3 charts with 54 stitches from 2 files.\n" }

test "a folder's charts are indexed, but not its other or hidden files" with scenarios {
  with_tool(() => {
    write_file("charts/notes.txt", "buy more yarn")
    write_file("charts/._mittens.chart", [0, 5, 22])
    write_file("charts/.trash/hat.chart", "##")
    expect run_command("index charts --out db") == indexed
    expect run_command("index vee -o db").stdout
      == "Indexed 1 chart with 15 stitches from 1 file.\n"
  })
}

test "a file that's named twice is indexed once" with scenarios {
  with_tool(() => {
    expect run_command("index charts ./charts/mittens.chart charts/ -o db") == indexed
  })
}

test "every bad file is reported, and no index is written" with scenarios {
  with_tool(() => {
    write_file("charts/hat.chart", "flat: Hat\n##\n###\n")
    expect run_command("index charts socks -o db") == trouble("""
      motif: charts/hat.chart:3: this row has 3 stitches, but the one above has 2
      motif: socks: no such file or folder
      motif: no index was written

      """)
    expect read_file("db") is none
  })
}

test "a bad link doesn't hide the other files' mistakes" with scenarios {
  with_tool(() => {
    write_file("charts/hat.chart", "flat: Hat\n##\n###\n")
    file_details.make_symlink("circle.chart", "charts/circle.chart")
    expect run_command("index charts -o db") == trouble("""
      motif: charts/circle.chart: the path or the operation is invalid
      motif: charts/hat.chart:3: this row has 3 stitches, but the one above has 2
      motif: no index was written

      """)
  })
}

table Flaw      | message: Str {
  mistake       | ":1: this chart has no rows"
  locked_file   | ": access is denied"
  locked_folder | ": access is denied"
  broken_link   | ": no such file or folder"
  looping_link  | ": the path or the operation is invalid"
}

data BadFile { flaw: Flaw, is_named: Bool }
type BadFiles = List<BadFile> where 1 <= it.size <= 6

test "each bad file is reported once, whatever is wrong with it and the others" (files: BadFiles)
    with scenarios {
  with_tool(() => {
    file_details.make_symlink("loop", "loop")
    file_details.make_symlink("loop", "charts/old/loop")
    var command = "index -o db charts", messages = List<Text>()
    for number, BadFile { flaw, is_named } in files {
      name = "{number}.chart"
      path: Path = if is_named { "./{name}" } else { "charts/old/{name}" }
      shown = if is_named { name } else { "charts/old/{name}" }
      match flaw {
        :mistake => write_file(shown, "flat:")
        :locked_file => write_file(shown, "#")
        :locked_folder => write_file("{shown}/hat.chart", "#")
        :broken_link => file_details.make_symlink("nothing", path)
        :looping_link => file_details.make_symlink("loop", path)
      }

      if flaw is :locked_file | :locked_folder { file_details.chmod(path, 0) }
      if is_named { command.add(" {name}") }
      messages.push("motif: {shown}{flaw.message}")
    }

    result = run_command(command)
    expect result.stderr.lines().map(line => copy line).sorted()
      == messages.sorted() + ["motif: no index was written"]
    expect result.exit_code == 2 and read_file("db") is none
  })
}

test "bad files are reported even if the index can't be saved" with scenarios {
  with_tool(() => {
    expect run_command("index charts socks -o no/db")
      == trouble("motif: socks: no such file or folder\nmotif: no index was written\n")
    expect run_command("index charts -o no/db") == trouble("motif: no/db: no such file or folder\n")
  })
}

test "files are in the order of their whole paths, through many batches" with scenarios {
  with_tool(() => {
    names =
      ["B", "a-b/z", "a", "a.x/z", "a/b/c/z", "a/z", "a0"] + List.filled_by(200, i => "n/{100 + i}")
    for name in reverse names { write_file("tree/{name}.chart", "#") }
    expect run_command("index tree -o db").exit_code == 0
    expect run_command("find db - -l", input: "#").stdout
      == names.map(name => "tree/{name}.chart:1: 1 find\n").join("")
        + "207 finds in 207 of 207 charts.\n"
  })
}

test "an index needs a chart" with scenarios {
  with_tool(() => {
    write_file("empty", "")
    expect run_command("index empty -o db")
      == trouble("motif: there are no charts, so no index was written\n")
    expect run_command("index -o db").exit_code == 2
  })
}

test "only an index is replaced" with scenarios {
  with_tool(() => {
    expect run_command("index -o charts/mittens.chart charts")
      == trouble("motif: charts/mittens.chart: this isn't a motif index, so it won't be replaced\n")
    expect read_file("charts/mittens.chart") == mittens
    expect run_command("index vee -o charts")
      == trouble("motif: charts: this isn't a motif index, so it won't be replaced\n")
  })
}

const not_replaced = trouble("motif: db: this isn't a motif index, so it won't be replaced\n")

test "notes that start as an index does aren't replaced" with scenarios {
  with_tool(() => {
    notes = "knitting motif index\n\nstar: see the mittens\n"
    write_file("db", notes)
    expect run_command("index charts -o db") == not_replaced
    expect read_file("db") == notes
  })
}

test "no text is replaced, however much of an index's start it has" (alike: u8, rest: Text)
    with scenarios {
  with_index(() => {
    whole = read_file_bytes("db") else panic("there is no index")
    start = whole[..whole.find_where(byte => byte < '\t') else whole.size]
    text = concat([start.first_items(1 + Int(alike)), rest.bytes.filter(byte => byte >= '\t')])
    write_file("db", text)
    expect run_command("index charts -o db") == not_replaced
    expect read_file_bytes("db") == text
  })
}

// `find` tells its user to make a damaged index again.
test "an index that's cut short or damaged past its first line can be replaced" (
  is_old: Bool,
  kept: u16,
  at: u16,
  flipped: u8,
) with scenarios {
  with_index(() => {
    var file = if is_old { copy old_file } else { read_file_bytes("db") else panic("no index") }
    first_line = "knitting motif index\n".size
    file.truncate(first_line + 64 + Int(kept))
    file[first_line + Int(at) % (file.size - first_line)] ^= flipped
    write_file("db", file)
    expect run_command("index charts -o db") == indexed
  })
}

test "whatever fails, the index is the old one or the new one" with scenarios {
  with_tool(() => {
    expect run_command("index vee -o db").exit_code == 0
    check_all_or_nothing("index charts -o db")
  })
}

// These charts overflow the writer's buffer, so a write can fail while they're still being added.
test "a write that fails early isn't forgotten" with scenarios {
  set_time_limit(120s)
  with_tool(() => {
    expect run_command("index vee -o db").exit_code == 0
    write_file("long.chart", "flat: {"Long ".repeat(20_000)}\nab\n".repeat(3))
    check_all_or_nothing("index long.chart -o db")
  })
}

fn with_index(scene: fn()) {
  with_tool(() => {
    expect run_command("index charts -o db") == indexed
    scene()
  })
}

test "each find is shown in its surroundings" with scenarios {
  with_index(() => {
    expect run_command("find db vee --margin 1") == CommandResult {
      stdout: """
        Cuff (charts/mittens.chart:1): 1 find
          rows 1-3, stitches 2-6, as drawn, with a . knitted as # .
          ┌─────────┐
          │# . . . #│.  3
          │. # . # .│.  2
          │. . # . .│.  1
          └─────────┘

        Thumb (charts/mittens.chart:6): 1 find
          rows 2-4, stitches 2-6, upside down, with a . knitted as o x
           x x x x x x x  5
            ┌─────────┐
           x│x x o x x│x  4
           x│x o x o x│x  3
           x│o x x x o│x  2
            └─────────┘
           x x x x x x x  1

        2 finds in 2 of 3 charts.

        """,
    }
  })
}

test "the charts can just be listed, and a motif can be typed in" with scenarios {
  with_index(() => {
    expect run_command("find db - --list", input: "?") == CommandResult {
      stdout: """
        Cuff (charts/mittens.chart:1): 18 finds
        Thumb (charts/mittens.chart:6): 35 finds
        charts/old/dot.CHART:1: 1 find
        54 finds in 3 of 3 charts.

        """,
    }
  })
}

test "finding nothing exits with 1" with scenarios {
  with_index(() => {
    expect run_command("find db -", input: "abc")
      == CommandResult { exit_code: 1, stdout: "0 finds in 0 of 3 charts.\n" }
  })
}

test "a bad motif, index or margin is refused" with scenarios {
  with_index(() => {
    expect run_command("find db -", input: "")
      == trouble("motif: -: expected one motif, but there are 0\n")
    expect run_command("find db charts/mittens.chart")
      == trouble("motif: charts/mittens.chart: expected one motif, but there are 2\n")
    expect run_command("find db -", input: "a b")
      == trouble("motif: -:1: a row can't have spaces, and a heading starts with flat: or round:\n")
    expect run_command("find db nothing") == trouble("motif: nothing: no such file or folder\n")
    expect run_command("find nothing vee") == trouble("motif: nothing: no such file or folder\n")
    expect run_command("find vee vee") == trouble("motif: vee: this isn't a motif index\n")
    expect run_command("find db vee --margin -1").exit_code == 2
  })
}

// Unlike the vee, this is large enough to be looked up.
const peak = ".......\n...#...\n..#.#..\n.#...#.\n......."

const damaged = trouble("motif: db: the index is damaged, so make it again\n")

test "a damaged index gives the right answer or none" (at: u16, flipped: u8) with scenarios {
  with_index(() => {
    write_file("peak", peak)
    right = run_command("find db peak")
    expect right.exit_code == 0

    var file = read_file_bytes("db") else panic("there is no index")
    file[Int(at) % file.size] ^= flipped
    write_file("db", file)
    expect [right, damaged, trouble("motif: db: this isn't a motif index\n")].has(
      run_command("find db peak")
    )
  })
}

table Concurrent | arguments: Str {
  index_all      | "index charts vee -o db"
  index_one      | "index vee -o db"
  find           | "find db vee"
}

test "two commands at once act as if one ran after the other" (
  first: Concurrent,
  second: Concurrent,
) with scenarios {
  with_index(() => check_concurrent(first.arguments, second.arguments, reads: ["find db vee"]))
}

// Most of so small an index is its directory, so the test above seldom hits these.
test "damage to any byte of the charts or their table is noticed" with scenarios {
  set_time_limit(120s)
  with_index(() => {
    whole = read_file_bytes("db") else panic("there is no index")
    last_chart = whole.find_bytes("dot.CHART") else panic("the index has no such title")
    for at in "knitting motif index\n".size..last_chart + 36 {
      var file = copy whole
      file[at] ^= 16
      write_file("db", file)
      expect run_command("find db vee") == damaged
    }
  })
}

// A checksum only catches accidents. This changes the root as a faulty writer might.
fn check_wrong_roots(whole: [u8], motifs: [Str]) {
  write_file("peak", peak)
  end = whole.size - 12
  start = end - Int(whole.load_le64(end))
  for at in start..end {
    var file = copy whole
    file[at] ^= u8(1) << (at % 3)
    file.store_le32(end + 8, crc.crc32c(0, file[start..end]))
    write_file("db", file)
    for motif in motifs {
      result = run_command("find db {motif}")
      expect result.stderr == if result.exit_code == 2 { damaged.stderr } else { "" }
      expect result.exit_code <= 2
    }
  }
}

test "a wrong root with the right checksum doesn't crash the search" with scenarios {
  set_time_limit(120s)
  with_index(() => {
    check_wrong_roots(read_file_bytes("db") else panic("there is no index"), ["vee", "peak"])
  })
}

// The first version of the program made this index from these charts.
const old_charts: [u8] = embed "samples/version-1.chart"
const old_file: [u8] = embed "samples/version-1.index"

test "an index from the first version gives the same answers, and can be replaced" with scenarios {
  with_tool(() => {
    write_file("version-1.chart", old_charts)
    write_file("db", old_file)
    motifs = ["ab\ncc\nba", "..#.#..\n..###..\n###.###\n.#...#.\n###.###"]
    before = motifs.map(motif => run_command("find db - --margin 70", input: motif))
    expect before.all(result => result.exit_code == 0)

    expect run_command("index version-1.chart -o db").exit_code == 0
    expect motifs.map(motif => run_command("find db - --margin 70", input: motif)) == before
  })
}

test "a wrong root from the first version doesn't crash the search" with scenarios {
  set_time_limit(120s)
  with_tool(() => check_wrong_roots(old_file, ["vee"]))
}
