// These tests run the real main on a simulated machine.
import crc
import file_details
import server/scenarios {
  CommandResult, check_all_or_nothing, check_concurrent, read_file, read_file_bytes, run_command,
  write_file,
}

const mittens = """
  round: Cuff
  #...#.
  .#.#..
  ..#...

  flat: Thumb
  xxxxxxx
  xxxoxxx
  xxoxoxx
  xoxxxox
  xxxxxxx
  """

fn with_tool(scene: fn()) {
  files = [
    ("charts/mittens.chart", mittens),
    ("charts/old/dot.CHART", "#"),
    ("vee", "a...a\n.a.a.\n..a..\n"),
  ]
  scenarios.run(main, autostart: false, files: files.map(x => (x.0, x.1.bytes)), scene)
}

fn trouble(stderr: Str) -> CommandResult { CommandResult { exit_code: 2, stderr } }

const indexed = CommandResult { stdout: "Indexed 3 charts with 54 stitches from 2 files.\n" }

test "a folder's charts are indexed, but not its other or hidden files" with scenarios {
  with_tool(() => {
    write_file("charts/notes.txt", "buy more yarn")
    write_file("charts/._mittens.chart", [0, 5, 22])
    write_file("charts/.trash/hat.chart", "##")
    expect run_command("index charts --out db") == indexed
    expect run_command("index vee -o db").stdout
      == "Indexed 1 chart with 15 stitches from 1 file.\n"
  })
}

test "a file that's named twice is indexed once" with scenarios {
  with_tool(() => {
    expect run_command("index charts ./charts/mittens.chart charts/ -o db") == indexed
  })
}

test "every bad file is reported, and no index is written" with scenarios {
  with_tool(() => {
    write_file("charts/hat.chart", "flat: Hat\n##\n###\n")
    expect run_command("index charts socks -o db") == trouble("""
      motif: charts/hat.chart:3: this row has 3 stitches, but the one above has 2
      motif: socks: no such file or folder
      motif: no index was written

      """)
    expect read_file("db") is none
  })
}

test "a bad link doesn't hide the other files' mistakes" with scenarios {
  with_tool(() => {
    write_file("charts/hat.chart", "flat: Hat\n##\n###\n")
    file_details.make_symlink("circle.chart", "charts/circle.chart")
    expect run_command("index charts -o db") == trouble("""
      motif: charts/circle.chart: the path or the operation is invalid
      motif: charts/hat.chart:3: this row has 3 stitches, but the one above has 2
      motif: no index was written

      """)
  })
}

test "a link to a folder is passed over, whatever its name" with scenarios {
  with_tool(() => {
    file_details.make_symlink("old", "charts/{each("older", "older.chart")}")
    expect run_command("index charts -o db") == indexed
  })
}

test "a link that leads out of the folder is an error, even if it comes back in" with scenarios {
  with_tool(() => {
    targets: List<Path> = ["../vee", "..", "../charts/mittens.chart"]
    file_details.make_symlink(targets[each(0..3)], "charts/out.chart")
    expect run_command("index charts -o db") == trouble("""
      motif: charts/out.chart: this link leads out of the folder
      motif: no index was written

      """)
    expect read_file("db") is none
  })
}

test "a link into a locked folder doesn't lead out" with scenarios {
  with_tool(() => {
    write_file("charts/.locked/hat.chart", "#")
    file_details.make_symlink(".locked/hat.chart", "charts/hat.chart")
    file_details.chmod("charts/.locked", 0)
    expect run_command("index charts -o db")
      == trouble("motif: charts/hat.chart: access is denied\nmotif: no index was written\n")
  })
}

table Flaw      | message: Str {
  mistake       | ":1: this chart has no rows"
  empty_file    | ": this file has no charts"
  locked_file   | ": access is denied"
  locked_folder | ": access is denied"
  broken_link   | ": no such file or folder"
  looping_link  | ": the path or the operation is invalid"
}

data BadFile { flaw: Flaw, is_named: Bool }
type BadFiles = List<BadFile> where 1 <= it.size <= 6

test "each bad file is reported once, whatever is wrong with it and the others" (files: BadFiles)
    with scenarios {
  with_tool(() => {
    file_details.make_symlink("loop", "loop")
    file_details.make_symlink("loop", "charts/old/loop")
    var command = "index -o db charts", messages = List<Text>()
    for number, BadFile { flaw, is_named } in files {
      name = "{number}.chart"
      path: Path = if is_named { "./{name}" } else { "charts/old/{name}" }
      shown = if is_named { name } else { "charts/old/{name}" }
      match flaw {
        :mistake => write_file(shown, "flat:")
        :empty_file => write_file(shown, "")
        :locked_file => write_file(shown, "#")
        :locked_folder => write_file("{shown}/hat.chart", "#")
        :broken_link => file_details.make_symlink("nothing", path)
        :looping_link => file_details.make_symlink("loop", path)
      }

      if flaw is :locked_file | :locked_folder { file_details.chmod(path, 0) }
      if is_named { command.add(" {name}") }
      messages.push("motif: {shown}{flaw.message}")
    }

    result = run_command(command)
    expect result.stderr.lines().map(line => copy line).sorted()
      == messages.sorted() + ["motif: no index was written"]
    expect result.exit_code == 2 and read_file("db") is none
  })
}

test "bad files are reported even if the index can't be saved" with scenarios {
  with_tool(() => {
    expect run_command("index charts socks -o no/db")
      == trouble("motif: socks: no such file or folder\nmotif: no index was written\n")
    expect run_command("index charts -o no/db") == trouble("motif: no/db: no such file or folder\n")
  })
}

test "files are in the order of their whole paths, through many batches" with scenarios {
  with_tool(() => {
    names =
      ["B", "a-b/z", "a", "a.x/z", "a/b/c/z", "a/z", "a0"] + List.filled_by(200, i => "n/{100 + i}")
    for name in reverse names { write_file("tree/{name}.chart", "#") }
    expect run_command("index tree -o db").exit_code == 0
    expect run_command("find db - -l", input: "#").stdout
      == names.map(name => "tree/{name}.chart:1: 1 find\n").join("")
        + "207 finds in 207 of 207 charts.\n"
  })
}

test "an index needs a chart" with scenarios {
  with_tool(() => {
    write_file("empty", "")
    expect run_command("index empty -o db")
      == trouble("motif: empty: this file has no charts\nmotif: no index was written\n")
    write_file("yarn/notes.txt", "buy more")
    expect run_command("index yarn -o db")
      == trouble("motif: there are no charts, so no index was written\n")
    expect run_command("index -o db").exit_code == 2
  })
}

const has_return =
  "this line has a carriage return inside it, so save the file with LF or CR LF line endings"

test "a file with old Mac line endings isn't left out" with scenarios {
  with_tool(() => {
    write_file("mac/a.chart", "#.\n")
    write_file("mac/b.chart", "note: From Aino\rround: Cuff\r#.\r.#\r")
    expect run_command("index mac --out db")
      == trouble("motif: mac/b.chart:1: {has_return}\nmotif: no index was written\n")
    expect read_file("db") is none
  })
}

test "an empty file isn't left out" with scenarios {
  with_tool(() => {
    write_file("copied/a.chart", "#.\n")
    write_file("copied/empty.chart", each("", "\u{feff}", "note: To do\n \r\n"))
    expect run_command("index copied --out db") == trouble(
      "motif: copied/empty.chart: this file has no charts\nmotif: no index was written\n"
    )
    expect read_file("db") is none
  })
}

test "only an index is replaced" with scenarios {
  with_tool(() => {
    expect run_command("index -o charts/mittens.chart charts")
      == trouble("motif: charts/mittens.chart: this isn't a motif index, so it won't be replaced\n")
    expect read_file("charts/mittens.chart") == mittens
    expect run_command("index vee -o charts")
      == trouble("motif: charts: this isn't a motif index, so it won't be replaced\n")
  })
}

const not_replaced = trouble("motif: db: this isn't a motif index, so it won't be replaced\n")

test "notes that start as an index does aren't replaced" with scenarios {
  with_tool(() => {
    notes = "knitting motif index\n\nstar: see the mittens\n"
    write_file("db", notes)
    expect run_command("index charts -o db") == not_replaced
    expect read_file("db") == notes
  })
}

test "no text is replaced, however much of an index's start it has" (alike: u8, rest: Text)
    with scenarios {
  with_index(() => {
    whole = read_file_bytes("db") else panic("there is no index")
    start = whole[..whole.find_where(byte => byte < '\t') else whole.size]
    text = concat([start.first_items(1 + Int(alike)), rest.bytes.filter(byte => byte >= '\t')])
    write_file("db", text)
    expect run_command("index charts -o db") == not_replaced
    expect read_file_bytes("db") == text
  })
}

// `find` tells its user to make a damaged index again.
test "an index that's cut short or damaged past its first line can be replaced" (
  is_old: Bool,
  kept: u16,
  at: u16,
  flipped: u8,
) with scenarios {
  with_index(() => {
    var file = if is_old { copy old_file } else { read_file_bytes("db") else panic("no index") }
    first_line = "knitting motif index\n".size
    file.truncate(first_line + 64 + Int(kept))
    file[first_line + Int(at) % (file.size - first_line)] ^= flipped
    write_file("db", file)
    expect run_command("index charts -o db") == indexed
  })
}

test "whatever fails, the index is the old one or the new one" with scenarios {
  with_tool(() => {
    expect run_command("index vee -o db").exit_code == 0
    check_all_or_nothing("index charts -o db")
  })
}

// These charts overflow the writer's buffer, so a write can fail while they're still being added.
test "a write that fails early isn't forgotten" with scenarios {
  set_time_limit(120s)
  with_tool(() => {
    expect run_command("index vee -o db").exit_code == 0
    write_file("long.chart", "flat: {"Long ".repeat(20_000)}\nab\n".repeat(3))
    check_all_or_nothing("index long.chart -o db")
  })
}

fn with_index(scene: fn()) {
  with_tool(() => {
    expect run_command("index charts -o db") == indexed
    scene()
  })
}

// A file of charts, and what `index` should count in it.
data Library { file: Text, text: Text, counts: Text }

fn with_library(library: Library, scene: fn()) {
  with_tool(() => {
    write_file(library.file, library.text)
    expect run_command("index {library.file} --out db")
      == CommandResult { stdout: "Indexed {library.counts} from 1 file.\n" }
    scene()
  })
}

test "each find is shown in its surroundings" with scenarios {
  with_index(() => {
    expect run_command("find db vee --margin 1") == CommandResult {
      stdout: """
        Cuff (charts/mittens.chart:1): 1 find
          rows 1-3, stitches 2-6, as drawn, with a . knitted as # .
          ┌─────────┐
          │# . . . #│.  3
          │. # . # .│.  2
          │. . # . .│.  1
          └─────────┘

        Thumb (charts/mittens.chart:6): 1 find
          rows 2-4, stitches 2-6, upside down, with a . knitted as o x
           x x x x x x x  5
            ┌─────────┐
           x│x x o x x│x  4
           x│x o x o x│x  3
           x│o x x x o│x  2
            └─────────┘
           x x x x x x x  1

        2 finds in 2 of 3 charts.

        """,
    }
  })
}

test "the charts can just be listed, and a motif can be typed in" with scenarios {
  with_index(() => {
    expect run_command("find db - --list", input: "?") == CommandResult {
      stdout: """
        Cuff (charts/mittens.chart:1): 18 finds
        Thumb (charts/mittens.chart:6): 35 finds
        charts/old/dot.CHART:1: 1 find
        54 finds in 3 of 3 charts.

        """,
    }
  })
}

test "finding nothing exits with 1" with scenarios {
  with_index(() => {
    expect run_command("find db -", input: "abc")
      == CommandResult { exit_code: 1, stdout: "0 finds in 0 of 3 charts.\n" }
  })
}

test "a bad motif, index or margin is refused" with scenarios {
  with_index(() => {
    expect run_command("find db -", input: "")
      == trouble("motif: -: expected one motif, but there are 0\n")
    expect run_command("find db charts/mittens.chart")
      == trouble("motif: charts/mittens.chart: expected one motif, but there are 2\n")
    expect run_command("find db -", input: "a b")
      == trouble("motif: -:1: a row can't have spaces, and a heading starts with flat: or round:\n")
    expect run_command("find db nothing") == trouble("motif: nothing: no such file or folder\n")
    expect run_command("find nothing vee") == trouble("motif: nothing: no such file or folder\n")
    expect run_command("find vee vee") == trouble("motif: vee: this isn't a motif index\n")
    expect run_command("find db vee --margin -1").exit_code == 2
  })
}

const indented =
  "this row is indented differently from the one above, and a space can't be a stitch"

test "a background of spaces is refused, in a motif and in a chart" with scenarios {
  with_index(() => {
    expect run_command("find db -", input: "##\n ##\n  ##\n") == trouble("motif: -:2: {indented}\n")

    before = read_file_bytes("db")
    write_file("cross.chart", "flat: Cross\n #\n###\n #\n")
    expect run_command("index cross.chart --out db")
      == trouble("motif: cross.chart:3: {indented}\nmotif: no index was written\n")
    expect read_file_bytes("db") == before
  })
}

// Its headings, notes and blank lines are indented anyhow, and each chart has its own indent.
const indented_charts = Library {
  file: "good.chart",
  text: "flat: Stripe\n    ww..\n  note: Worked flat.\n    .ww.  \n    ..ww\n  \n"
    + "  flat: Crosses\r\n\t.#..#..#..#.\r\n\t####.###.#.#\r\n\t.#..#..#..#.\r\n\r\n"
    + "round: Body\n{"oooooo\n".repeat(5)}\nflat: Fleck\n{"ooooo\n".repeat(4)}oooox\n",
  counts: "4 charts with 103 stitches",
}

test "spaces all down one side are dropped" with scenarios {
  with_library(indented_charts, () => {
    expect run_command("find db - --margin 0", input: "  ##..\n  .##. \n  ..##\n")
      == CommandResult {
        stdout: """
          Stripe (good.chart:1): 1 find
            rows 1-3, stitches 1-4, as drawn, with # . knitted as w .
            ┌───────┐
            │w w . .│ 3
            │. w w .│ 2
            │. . w w│ 1
            └───────┘

          1 find in 1 of 4 charts.

          """,
      }
  })
}

test "plain knitting has no find, but a fleck in it can be one" with scenarios {
  with_library(indented_charts, () => {
    expect run_command("find db - --off 4", input: "#...#\n.....\n.....\n.....\n#...#\n")
      == CommandResult {
        stdout: """
          Fleck (good.chart:19): 1 find, at best 3 stitches off
            rows 1-5, stitches 1-5, as drawn, with # . knitted as x o
            3 stitches off: row 5 stitch 5, row 5 stitch 1, row 1 stitch 5
            ┌─────────┐
            │o o o o o│ 5
            │o o o o o│ 4
            │o o o o o│ 3
            │o o o o o│ 2
            │o o o o x│ 1
            └─────────┘

          1 find in 1 of 4 charts.

          """,
      }
  })
}

const stars = Library {
  file: "a.chart",
  text: """
    flat: Cuff
    ..#..
    .#.#.
    ##.##
    .###.
    .x#..

    flat: Hat
    wwrww
    wrrrw
    rrwrw
    wrrrw
    wwrww

    round: Mitten
    wbgbbbwb
    wwbbbbbw
    bwwbbbww
    wwbbbbbw
    wbwbbbgb
    """,
  counts: "3 charts with 90 stitches",
}

const marked_star = "?.#.??\n.###.?\n##.##?\n.###.?\n?.#.??\n"

test "a marked stitch matches anything, and a column of them at the edge is dropped"
    with scenarios {
  with_library(stars, () => {
    expect run_command("find db - --any ? --margin 1", input: marked_star) == CommandResult {
      stdout: """
        Mitten (a.chart:15): 1 find
          rows 1-5, stitches 6-2 across the side edge, as drawn, with . # knitted as b w
            ┌─────────┐
           b│w b w b g│b  5
           b│b w w w b│b  4
           b│w w b w w│b  3
           b│b w w w b│b  2
           b│g b w b w│b  1
            └─────────┘

        1 find in 1 of 3 charts.

        """,
    }
  })
}

test "near finds name the stitches that are off, and the closest chart is first" with scenarios {
  with_library(stars, () => {
    expect run_command("find db - --any ? --off 2 --margin 0", input: marked_star)
      == CommandResult {
        stdout: """
          Mitten (a.chart:15): 1 find
            rows 1-5, stitches 6-2 across the side edge, as drawn, with . # knitted as b w
            ┌─────────┐
            │w b w b g│ 5
            │b w w w b│ 4
            │w w b w w│ 3
            │b w w w b│ 2
            │g b w b w│ 1
            └─────────┘

          Hat (a.chart:8): 1 find, at best 1 stitch off
            rows 1-5, stitches 1-5, as drawn, with . # knitted as w r
            1 stitch off: row 3 stitch 1
            ┌─────────┐
            │w w r w w│ 5
            │w r r r w│ 4
            │r r w r w│ 3
            │w r r r w│ 2
            │w w r w w│ 1
            └─────────┘

          Cuff (a.chart:1): 1 find, at best 2 stitches off
            rows 1-5, stitches 1-5, as drawn, with . # knitted as . #
            2 stitches off: row 4 stitch 3, row 1 stitch 4
            ┌─────────┐
            │. . # . .│ 5
            │. # . # .│ 4
            │# # . # #│ 3
            │. # # # .│ 2
            │. x # . .│ 1
            └─────────┘

          3 finds in 3 of 3 charts.

          """,
      }
  })
}

test "a list says how close each chart is" with scenarios {
  with_library(stars, () => {
    star = "..#..\n.###.\n##.##\n.###.\n..#..\n"
    expect run_command("find db - --off 2 --list", input: star) == CommandResult {
      stdout: """
        Hat (a.chart:8): 1 find, at best 1 stitch off
        Cuff (a.chart:1): 1 find, at best 2 stitches off
        2 finds in 2 of 3 charts.

        """,
    }
  })
}

const single_rows = Library {
  file: "b.chart",
  text: "flat: Plain\noooo\n\nflat: Stripes\nxcba\n\nflat: Dot\nooo?\n",
  counts: "3 charts with 12 stitches",
}

test "each color keeps a stitch, and a tie goes to the first symbols" with scenarios {
  with_library(single_rows, () => {
    expect run_command("find db - --off 2 --margin 0", input: "#...\n") == CommandResult {
      stdout: """
        Dot (b.chart:7): 1 find
          row 1, stitches 1-4, mirrored, with # . knitted as ? o
          ┌───────┐
          │o o o ?│ 1
          └───────┘

        Stripes (b.chart:4): 1 find, at best 2 stitches off
          row 1, stitches 1-4, as drawn, with # . knitted as x a
          2 stitches off: row 1 stitch 3, row 1 stitch 2
          ┌───────┐
          │x c b a│ 1
          └───────┘

        2 finds in 2 of 3 charts.

        """,
    }
  })
}

test "no character is special unless --any names it, and that one needn't occur" with scenarios {
  with_library(single_rows, () => {
    options = each("", " --off 0", " --any -", " --any 🟥 --off 0")
    expect run_command("find db - --list{options}", input: "?...\n")
      == CommandResult { stdout: "Dot (b.chart:7): 1 find\n1 find in 1 of 3 charts.\n" }
  })
}

test "a loose motif that's nowhere exits with 1" with scenarios {
  with_library(single_rows, () => {
    expect run_command(each("find db - --off 9", "find db - --any a -l"), input: "ab\nba")
      == CommandResult { exit_code: 1, stdout: "0 finds in 0 of 3 charts.\n" }
  })
}

test "a bad --any or --off is refused" with scenarios {
  with_library(single_rows, () => {
    expect run_command("find db - --any ?", input: "??\n??\n")
      == trouble("motif: -: the motif has only the character that --any names\n")
    for mark in ["", "??", "\u{a0}", "\u{ad}", "\u{301}", "\u{1b}", "a\u{308}", "🇫🇮"] {
      expect run_command("find db - --any={mark}", input: "#.")
        == trouble("motif: --any must be one character that could be a stitch\n")
    }

    for count in ["-1", "10", "1.5", "two", "99999999999999999999"] {
      result = run_command("find db - --off {count}", input: "#.")
      expect result.exit_code == 2 and result.stdout == "" and result.stderr.contains("--off")
    }
  })
}

const bands = Library {
  file: "bands.chart",
  text: """
    round: Cuff
    #...#...#...
    ##.###.###.#
    #...#...#...

    flat: Birds
    x...x.x...x
    xx.xx.xx.xx
    ...........
    x...x......
    xx.xx......

    flat: Lice
    .a..b..a..b..a.
    ...............
    """,
  counts: "3 charts with 121 stitches",
}

test "--brief draws the leftmost repeat, and names the others" with scenarios {
  with_library(bands, () => {
    expect run_command("find db - --brief", input: ".#.\n###\n.#.\n") == CommandResult {
      stdout: """
        Cuff (bands.chart:1): 3 finds
          rows 1-3, stitches 7-9, as drawn, with . # knitted as . #
          again at stitches 3-5, 11-1 across the side edge
              ┌─────┐
           . .│. # .│. .  3
           # .│# # #│. #  2
           . .│. # .│. .  1
              └─────┘

        3 finds in 1 of 3 charts.

        """,
    }
  })
}

test "a mirror image isn't a repeat" with scenarios {
  with_library(bands, () => {
    expect run_command("find db - --brief --margin 0", input: "#..\n##.\n...\n") == CommandResult {
      stdout: """
        Birds (bands.chart:6): 4 finds
          rows 3-5, stitches 9-11, as drawn, with # . knitted as x .
          again at stitches 3-5
          ┌─────┐
          │x . .│ 5
          │x x .│ 4
          │. . .│ 3
          └─────┘

          rows 3-5, stitches 7-9, mirrored, with # . knitted as x .
          again at stitches 1-3
          ┌─────┐
          │. . x│ 5
          │. x x│ 4
          │. . .│ 3
          └─────┘

        4 finds in 1 of 3 charts.

        """,
    }
  })
}

test "a find in other colors isn't a repeat, but one in other surroundings is" with scenarios {
  with_library(bands, () => {
    expect run_command("find db - --brief --margin 1", input: ".#.\n...\n") == CommandResult {
      stdout: """
        Birds (bands.chart:6): 1 find
          rows 2-3, stitches 6-8, upside down, with . # knitted as . x
           . x x . x  4
            ┌─────┐
           .│. . .│.  3
           .│. x .│.  2
            └─────┘
           . x x . .  1

        Lice (bands.chart:13): 5 finds
          rows 1-2, stitches 13-15, as drawn, with . # knitted as . a
          again at stitches 7-9, 1-3
          ┌─────┐
          │. a .│.  2
          │. . .│.  1
          └─────┘

          rows 1-2, stitches 10-12, as drawn, with . # knitted as . b
          again at stitches 4-6
            ┌─────┐
           .│. b .│.  2
           .│. . .│.  1
            └─────┘

        6 finds in 2 of 3 charts.

        """,
    }
  })
}

test "--brief changes nothing in a list" with scenarios {
  with_library(bands, () => {
    expect run_command("find db - --brief --list", input: ".#.\n...\n") == CommandResult {
      stdout: """
        Birds (bands.chart:6): 1 find
        Lice (bands.chart:13): 5 finds
        6 finds in 2 of 3 charts.

        """,
    }
  })
}

test "repeats may be one stitch wide, and on rows that overlap" with scenarios {
  with_library(bands, () => {
    expect run_command("find db - --brief --margin 0", input: "#\n#\n#\n") == CommandResult {
      stdout: """
        Cuff (bands.chart:1): 6 finds
          rows 1-3, stitch 12, as drawn, with # knitted as #
          again at stitches 8, 4
          ┌─┐
          │#│ 3
          │#│ 2
          │#│ 1
          └─┘

          rows 1-3, stitch 10, as drawn, with # knitted as .
          again at stitches 6, 2
          ┌─┐
          │.│ 3
          │.│ 2
          │.│ 1
          └─┘

        Birds (bands.chart:6): 13 finds
          rows 3-5, stitch 9, as drawn, with # knitted as .
          again at stitches 6, 3
          ┌─┐
          │.│ 5
          │.│ 4
          │.│ 3
          └─┘

          rows 2-4, stitch 9, as drawn, with # knitted as .
          again at stitches 6, 3
          ┌─┐
          │.│ 4
          │.│ 3
          │.│ 2
          └─┘

          rows 1-3, stitch 9, as drawn, with # knitted as .
          again at stitches 6, 5, 4, 3, 2, 1
          ┌─┐
          │.│ 3
          │.│ 2
          │.│ 1
          └─┘

        19 finds in 2 of 3 charts.

        """,
    }
  })
}

test "a motif with marked stitches has repeats too" with scenarios {
  with_library(bands, () => {
    expect run_command("find db - --brief --any ? --margin 0", input: "#?#\n#.#\n")
      == CommandResult {
        stdout: """
          Birds (bands.chart:6): 2 finds
            rows 4-5, stitches 5-7, as drawn, with # . knitted as x .
            ┌─────┐
            │x . x│ 5
            │x . x│ 4
            └─────┘

            rows 2-3, stitches 6-8, as drawn, with # . knitted as . x
            ┌─────┐
            │. . .│ 3
            │. x .│ 2
            └─────┘

          Lice (bands.chart:13): 5 finds
            rows 1-2, stitches 13-15, upside down, with # . knitted as . a
            again at stitches 7-9, 1-3
            ┌─────┐
            │. a .│ 2
            │. . .│ 1
            └─────┘

            rows 1-2, stitches 10-12, upside down, with # . knitted as . b
            again at stitches 4-6
            ┌─────┐
            │. b .│ 2
            │. . .│ 1
            └─────┘

          7 finds in 2 of 3 charts.

          """,
      }
  })
}

test "without --brief, every repeat is drawn" with scenarios {
  with_library(bands, () => {
    expect run_command("find db - --margin 0", input: ".#.\n###\n.#.\n") == CommandResult {
      stdout: """
        Cuff (bands.chart:1): 3 finds
          rows 1-3, stitches 7-9, as drawn, with . # knitted as . #
          ┌─────┐
          │. # .│ 3
          │# # #│ 2
          │. # .│ 1
          └─────┘

          rows 1-3, stitches 3-5, as drawn, with . # knitted as . #
          ┌─────┐
          │. # .│ 3
          │# # #│ 2
          │. # .│ 1
          └─────┘

          rows 1-3, stitches 11-1 across the side edge, as drawn, with . # knitted as . #
          ┌─────┐
          │. # .│ 3
          │# # #│ 2
          │. # .│ 1
          └─────┘

        3 finds in 1 of 3 charts.

        """,
    }
  })
}

const crosses = Library {
  file: "c.chart",
  text: """
    ...|.#.|.#.|.x.|.#.
    ###|###|###|###|###
    .#.|.#.|...|.#.|.#.
    """,
  counts: "1 chart with 57 stitches",
}

test "a near find only repeats one that has the same stitches off" with scenarios {
  with_library(crosses, () => {
    expect run_command("find db - --brief --off 1 -m 0", input: ".#.\n###\n.#.") == CommandResult {
      stdout: """
        c.chart:1: 5 finds
          rows 1-3, stitches 17-19, as drawn, with . # knitted as . #
          1 stitch off: row 3 stitch 18
          again at stitches 5-7
          ┌─────┐
          │. . .│ 3
          │# # #│ 2
          │. # .│ 1
          └─────┘

          rows 1-3, stitches 13-15, as drawn, with . # knitted as . #
          again at stitches 1-3
          ┌─────┐
          │. # .│ 3
          │# # #│ 2
          │. # .│ 1
          └─────┘

          rows 1-3, stitches 9-11, as drawn, with . # knitted as . #
          1 stitch off: row 1 stitch 10
          ┌─────┐
          │. # .│ 3
          │# # #│ 2
          │. . .│ 1
          └─────┘

        5 finds in 1 of 1 chart.

        """,
    }
  })
}

test "a margin may be wider than the chart, with --brief and --off too" with scenarios {
  with_library(indented_charts, () => {
    expect run_command("find db - --brief --off 1 --margin 1000", input: ".#.\n###\n.#.\n")
      == CommandResult {
        stdout: """
          Crosses (good.chart:7): 4 finds
            rows 1-3, stitches 10-12, as drawn, with . # knitted as . #
            ┌─────┐
            │. # .│. # . . # . . # .  3
            │# # #│# . # # # . # . #  2
            │. # .│. # . . # . . # .  1
            └─────┘

            rows 1-3, stitches 7-9, as drawn, with . # knitted as . #
            1 stitch off: row 2 stitch 8
            again at stitches 1-3
                  ┌─────┐
             . # .│. # .│. # . . # .  3
             # # #│# . #│# # . # . #  2
             . # .│. # .│. # . . # .  1
                  └─────┘

            rows 1-3, stitches 4-6, as drawn, with . # knitted as . #
            1 stitch off: row 2 stitch 4
                        ┌─────┐
             . # . . # .│. # .│. # .  3
             # # # # . #│# # .│# . #  2
             . # . . # .│. # .│. # .  1
                        └─────┘

          4 finds in 1 of 4 charts.

          """,
      }
  })
}

test "a brief search that finds nothing exits with 1" with scenarios {
  with_library(bands, () => {
    expect run_command("find db - --brief" + each("", " --off 1"), input: "abcde")
      == CommandResult { exit_code: 1, stdout: "0 finds in 0 of 3 charts.\n" }
  })
}

test "--help has --brief" with scenarios {
  with_tool(() => { expect run_command("find --help").stdout.contains("--brief") })
}

// Unlike the vee, this is large enough to be looked up.
const peak = ".......\n...#...\n..#.#..\n.#...#.\n......."

const damaged = trouble("motif: db: the index is damaged, so make it again\n")

test "a damaged index gives the right answer or none" (at: u16, flipped: u8) with scenarios {
  with_index(() => {
    write_file("peak", peak)
    command = each("find db peak", "find db peak --off 2", "find db peak --brief")
    right = run_command(command)
    expect right.exit_code == 0

    var file = read_file_bytes("db") else panic("there is no index")
    file[Int(at) % file.size] ^= flipped
    write_file("db", file)
    expect [right, damaged, trouble("motif: db: this isn't a motif index\n")].has(
      run_command(command)
    )
  })
}

table Concurrent | arguments: Str {
  index_all      | "index charts vee -o db"
  index_one      | "index vee -o db"
  find           | "find db vee"
}

test "two commands at once act as if one ran after the other" (
  first: Concurrent,
  second: Concurrent,
) with scenarios {
  with_index(() => check_concurrent(first.arguments, second.arguments, reads: ["find db vee"]))
}

// Most of so small an index is its directory, so the test above seldom hits these.
test "damage to any byte of the charts or their table is noticed" with scenarios {
  set_time_limit(120s)
  with_index(() => {
    whole = read_file_bytes("db") else panic("there is no index")
    last_chart = whole.find_bytes("dot.CHART") else panic("the index has no such title")
    for at in "knitting motif index\n".size..last_chart + 36 {
      var file = copy whole
      file[at] ^= 16
      write_file("db", file)
      expect run_command("find db vee") == damaged
      expect run_command("find db vee --off 1") == damaged
    }
  })
}

// A checksum only catches accidents. This changes the root as a faulty writer might.
fn check_wrong_roots(whole: [u8], motifs: [Str]) {
  write_file("peak", peak)
  end = whole.size - 12
  start = end - Int(whole.load_le64(end))
  for at in start..end {
    var file = copy whole
    file[at] ^= u8(1) << (at % 3)
    file.store_le32(end + 8, crc.crc32c(0, file[start..end]))
    write_file("db", file)
    for motif in motifs {
      result = run_command("find db {motif}")
      expect result.stderr == if result.exit_code == 2 { damaged.stderr } else { "" }
      expect result.exit_code <= 2
    }
  }
}

test "a wrong root with the right checksum doesn't crash the search" with scenarios {
  set_time_limit(120s)
  with_index(() => {
    check_wrong_roots(read_file_bytes("db") else panic("there is no index"), [
      "vee", "peak", "vee --off 1", "vee --brief",
    ])
  })
}

// The first version of the program made this index from these charts.
const old_charts: [u8] = embed "samples/version-1.chart"
const old_file: [u8] = embed "samples/version-1.index"

test "an index from the first version gives the same answers, and can be replaced" with scenarios {
  with_tool(() => {
    write_file("version-1.chart", old_charts)
    write_file("db", old_file)
    motifs = ["ab\ncc\nba", "..#.#..\n..###..\n###.###\n.#...#.\n###.###"]
    command = "find db - --margin 70" + each("", " --any c --off 1", " --brief")
    before = motifs.map(motif => run_command(command, input: motif))
    expect before.all(result => result.exit_code == 0)

    expect run_command("index version-1.chart -o db").exit_code == 0
    expect motifs.map(motif => run_command(command, input: motif)) == before
  })
}

test "a wrong root from the first version doesn't crash the search" with scenarios {
  set_time_limit(120s)
  with_tool(() => check_wrong_roots(old_file, ["vee"]))
}

// A file is named before the folder that it's in, and the folder has some that aren't charts.
fn with_yarn(scene: fn()) {
  with_tool(() => {
    write_file("yarn/socks/Toe.CHART", "round: Toe\n#.#.\n")
    write_file("yarn/hat.chart", "note: From Aino\nFLAT: Tähti\n🟥🟥🟥.\n..🟥.\n....\n")
    write_file("yarn/band.chart", "oxo\nxxx\nooo\n")
    write_file("yarn/.old/hat.chart", "##\n")
    write_file("yarn/list.txt", "buy more yarn\n")
    expect run_command("index yarn/socks/Toe.CHART yarn --out db")
      == CommandResult { stdout: "Indexed 3 charts with 25 stitches from 3 files.\n" }
    scene()
  })
}

test "charts are listed in the order that they were first named" with scenarios {
  with_yarn(() => {
    expect run_command("find db - --list", input: "ab\n") == CommandResult {
      stdout: """
        Toe (yarn/socks/Toe.CHART:1): 4 finds
        yarn/band.chart:1: 2 finds
        Tähti (yarn/hat.chart:2): 3 finds
        9 finds in 3 of 3 charts.

        """,
    }
  })
}

test "wide symbols are drawn in their columns" with scenarios {
  with_yarn(() => {
    expect run_command("find db - --margin 1", input: "abb\naaa\n") == CommandResult {
      stdout: """
        Tähti (yarn/hat.chart:2): 1 find
          rows 2-3, stitches 2-4, mirrored and upside down, with a b knitted as 🟥 .
          ┌────────┐
          │🟥 🟥 🟥│.   3
          │.  .  🟥│.   2
          └────────┘
           .  .  .  .   1

        1 find in 1 of 3 charts.

        """,
    }
  })
}

test "a motif as wide as a round chart has a find in each column, and repeats" with scenarios {
  with_yarn(() => {
    expect run_command("find db - --brief", input: "#.#.\n") == CommandResult {
      stdout: """
        Toe (yarn/socks/Toe.CHART:1): 4 finds
          row 1, stitches 1-4, as drawn, with # . knitted as # .
          again at stitches 3-2 across the side edge
          ┌───────┐
          │# . # .│ 1
          └───────┘

          row 1, stitches 4-3 across the side edge, as drawn, with # . knitted as . #
          again at stitches 2-1 across the side edge
          ┌───────┐
          │. # . #│ 1
          └───────┘

        4 finds in 1 of 3 charts.

        """,
    }
  })
}

test "near finds that are one stitch wide have repeats, in wide symbols too" with scenarios {
  with_yarn(() => {
    expect run_command("find db - --brief --off 1 --margin 0", input: "a\na\nb\n")
      == CommandResult {
        stdout: """
          yarn/band.chart:1: 3 finds
            rows 1-3, stitch 3, as drawn, with a b knitted as x o
            1 stitch off: row 3 stitch 3
            again at stitch 1
            ┌─┐
            │o│ 3
            │x│ 2
            │o│ 1
            └─┘

            rows 1-3, stitch 2, as drawn, with a b knitted as x o
            ┌─┐
            │x│ 3
            │x│ 2
            │o│ 1
            └─┘

          Tähti (yarn/hat.chart:2): 3 finds
            rows 1-3, stitch 4, upside down, with a b knitted as . 🟥
            again at stitch 3
            ┌──┐
            │🟥│ 3
            │. │ 2
            │. │ 1
            └──┘

            rows 1-3, stitch 2, as drawn, with a b knitted as 🟥 .
            ┌──┐
            │🟥│ 3
            │🟥│ 2
            │. │ 1
            └──┘

          6 finds in 2 of 3 charts.

          """,
      }
  })
}

test "a run that's refused leaves the charts and the old index as they were" with scenarios {
  with_yarn(() => {
    expect run_command("index yarn --out yarn/band.chart")
      == trouble("motif: yarn/band.chart: this isn't a motif index, so it won't be replaced\n")
    expect read_file("yarn/band.chart") == "oxo\nxxx\nooo\n"

    write_file("bad.chart", "flat: Cuff\n#.\n\n.#\n")
    expect run_command("index yarn/band.chart bad.chart --out db") == trouble("""
      motif: bad.chart:4: a chart after a blank line needs a heading, such as flat: NAME
      motif: no index was written

      """)
    expect run_command("find db -", input: "#.#.#\n")
      == CommandResult { exit_code: 1, stdout: "0 finds in 0 of 3 charts.\n" }
  })
}
