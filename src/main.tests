// What the tests in scenes/ share. Those run the real main on a simulated machine.
import server/scenarios { CommandResult, run_command, write_file }

pub fn trouble(stderr: Str) -> CommandResult { CommandResult { exit_code: 2, stderr } }

pub const mittens = """
  round: Cuff
  #...#.
  .#.#..
  ..#...

  flat: Thumb
  xxxxxxx
  xxxoxxx
  xxoxoxx
  xoxxxox
  xxxxxxx
  """

pub fn with_tool(scene: fn()) {
  files = [
    ("charts/mittens.chart", mittens),
    ("charts/old/dot.CHART", "#"),
    ("vee", "a...a\n.a.a.\n..a..\n"),
  ]
  scenarios.run(main, autostart: false, files: files.map(x => (x.0, x.1.bytes)), scene)
}

pub const indexed = CommandResult { stdout: "Indexed 3 charts with 54 stitches from 2 files.\n" }

pub fn with_index(scene: fn()) {
  with_tool(() => {
    expect run_command("index charts -o db") == indexed
    scene()
  })
}

// A file of charts, and what `index` should count in it.
pub data Library { file: Text, text: Text, counts: Text }

pub fn with_library(library: Library, scene: fn()) {
  with_tool(() => {
    write_file(library.file, library.text)
    expect run_command("index {library.file} --out db")
      == CommandResult { stdout: "Indexed {library.counts} from 1 file.\n" }
    scene()
  })
}

// Its headings, notes and blank lines are indented anyhow, and each chart has its own indent.
pub const indented_charts = Library {
  file: "good.chart",
  text: "flat: Stripe\n    ww..\n  note: Worked flat.\n    .ww.  \n    ..ww\n  \n"
    + "  flat: Crosses\r\n\t.#..#..#..#.\r\n\t####.###.#.#\r\n\t.#..#..#..#.\r\n\r\n"
    + "round: Body\n{"oooooo\n".repeat(5)}\nflat: Fleck\n{"ooooo\n".repeat(4)}oooox\n",
  counts: "4 charts with 103 stitches",
}

// A file is named before the folder that it's in, and the folder has some that aren't charts.
pub fn with_yarn(scene: fn()) {
  with_tool(() => {
    write_file("yarn/socks/Toe.CHART", "round: Toe\n#.#.\n")
    write_file("yarn/hat.chart", "note: From Aino\nFLAT: Tähti\n🟥🟥🟥.\n..🟥.\n....\n")
    write_file("yarn/band.chart", "oxo\nxxx\nooo\n")
    write_file("yarn/.old/hat.chart", "##\n")
    write_file("yarn/list.txt", "buy more yarn\n")
    expect run_command("index yarn/socks/Toe.CHART yarn --out db")
      == CommandResult { stdout: "Indexed 3 charts with 25 stitches from 3 files.\n" }
    scene()
  })
}
