// These tests run the real main on a simulated machine.
import server/scenarios { CommandResult, check_all_or_nothing, read_file, run_command, write_file }

const mittens = """
  round: Cuff
  #...#.
  .#.#..
  ..#...

  flat: Thumb
  xxxxxxx
  xxxoxxx
  xxoxoxx
  xoxxxox
  xxxxxxx
  """

fn with_tool(scene: fn()) {
  files = [
    ("charts/mittens.chart", mittens),
    ("charts/old/dot.CHART", "#"),
    ("vee", "a...a\n.a.a.\n..a..\n"),
  ]
  scenarios.run(main, autostart: false, files: files.map(x => (x.0, x.1.bytes)), scene)
}

fn trouble(stderr: Str) -> CommandResult { CommandResult { exit_code: 2, stderr } }

const indexed = CommandResult { stdout: "Indexed 3 charts with 54 stitches from 2 files.\n" }

test "a folder's charts are indexed, but not its other or hidden files" with scenarios {
  with_tool(() => {
    write_file("charts/notes.txt", "buy more yarn")
    write_file("charts/._mittens.chart", [0, 5, 22])
    write_file("charts/.trash/hat.chart", "##")
    expect run_command("index charts --out db") == indexed
    expect run_command("index vee -o db").stdout
      == "Indexed 1 chart with 15 stitches from 1 file.\n"
  })
}

test "a file that's named twice is indexed once" with scenarios {
  with_tool(() => {
    expect run_command("index charts ./charts/mittens.chart charts/ -o db") == indexed
  })
}

test "every bad file is reported, and no index is written" with scenarios {
  with_tool(() => {
    write_file("charts/hat.chart", "flat: Hat\n##\n###\n")
    expect run_command("index charts socks -o db") == trouble("""
      motif: charts/hat.chart:3: this row has 3 stitches, but the one above has 2
      motif: socks: no such file or folder
      motif: no index was written

      """)
    expect read_file("db") is none
  })
}

test "an index needs a chart" with scenarios {
  with_tool(() => {
    write_file("empty", "")
    expect run_command("index empty -o db")
      == trouble("motif: there are no charts, so no index was written\n")
    expect run_command("index -o db").exit_code == 2
  })
}

test "only an index is replaced" with scenarios {
  with_tool(() => {
    expect run_command("index -o charts/mittens.chart charts")
      == trouble("motif: charts/mittens.chart: this isn't a motif index, so it won't be replaced\n")
    expect read_file("charts/mittens.chart") == mittens
    expect run_command("index vee -o charts")
      == trouble("motif: charts: this isn't a motif index, so it won't be replaced\n")
  })
}

test "whatever fails, the index is the old one or the new one" with scenarios {
  with_tool(() => {
    expect run_command("index vee -o db").exit_code == 0
    check_all_or_nothing("index charts -o db")
  })
}
