// Searches with --brief.
import server/scenarios { CommandResult, run_command }
import ../main { Library, indented_charts, with_library, with_tool, with_yarn }

const bands = Library {
  file: "bands.chart",
  text: """
    round: Cuff
    #...#...#...
    ##.###.###.#
    #...#...#...

    flat: Birds
    x...x.x...x
    xx.xx.xx.xx
    ...........
    x...x......
    xx.xx......

    flat: Lice
    .a..b..a..b..a.
    ...............
    """,
  counts: "3 charts with 121 stitches",
}

test "--brief draws the leftmost repeat, and names the others" with scenarios {
  with_library(bands, () => {
    expect run_command("find db - --brief", input: ".#.\n###\n.#.\n") == CommandResult {
      stdout: """
        Cuff (bands.chart:1): 3 finds
          rows 1-3, stitches 7-9, as drawn, with . # knitted as . #
          again at stitches 3-5, 11-1 across the side edge
              ┌─────┐
           . .│. # .│. .  3
           # .│# # #│. #  2
           . .│. # .│. .  1
              └─────┘

        3 finds in 1 of 3 charts.

        """,
    }
  })
}

test "a mirror image isn't a repeat" with scenarios {
  with_library(bands, () => {
    expect run_command("find db - --brief --margin 0", input: "#..\n##.\n...\n") == CommandResult {
      stdout: """
        Birds (bands.chart:6): 4 finds
          rows 3-5, stitches 9-11, as drawn, with # . knitted as x .
          again at stitches 3-5
          ┌─────┐
          │x . .│ 5
          │x x .│ 4
          │. . .│ 3
          └─────┘

          rows 3-5, stitches 7-9, mirrored, with # . knitted as x .
          again at stitches 1-3
          ┌─────┐
          │. . x│ 5
          │. x x│ 4
          │. . .│ 3
          └─────┘

        4 finds in 1 of 3 charts.

        """,
    }
  })
}

test "a find in other colors isn't a repeat, but one in other surroundings is" with scenarios {
  with_library(bands, () => {
    expect run_command("find db - --brief --margin 1", input: ".#.\n...\n") == CommandResult {
      stdout: """
        Birds (bands.chart:6): 1 find
          rows 2-3, stitches 6-8, upside down, with . # knitted as . x
           . x x . x  4
            ┌─────┐
           .│. . .│.  3
           .│. x .│.  2
            └─────┘
           . x x . .  1

        Lice (bands.chart:13): 5 finds
          rows 1-2, stitches 13-15, as drawn, with . # knitted as . a
          again at stitches 7-9, 1-3
          ┌─────┐
          │. a .│.  2
          │. . .│.  1
          └─────┘

          rows 1-2, stitches 10-12, as drawn, with . # knitted as . b
          again at stitches 4-6
            ┌─────┐
           .│. b .│.  2
           .│. . .│.  1
            └─────┘

        6 finds in 2 of 3 charts.

        """,
    }
  })
}

test "--brief changes nothing in a list" with scenarios {
  with_library(bands, () => {
    expect run_command("find db - --brief --list", input: ".#.\n...\n") == CommandResult {
      stdout: """
        Birds (bands.chart:6): 1 find
        Lice (bands.chart:13): 5 finds
        6 finds in 2 of 3 charts.

        """,
    }
  })
}

test "repeats may be one stitch wide, and on rows that overlap" with scenarios {
  with_library(bands, () => {
    expect run_command("find db - --brief --margin 0", input: "#\n#\n#\n") == CommandResult {
      stdout: """
        Cuff (bands.chart:1): 6 finds
          rows 1-3, stitch 12, as drawn, with # knitted as #
          again at stitches 8, 4
          ┌─┐
          │#│ 3
          │#│ 2
          │#│ 1
          └─┘

          rows 1-3, stitch 10, as drawn, with # knitted as .
          again at stitches 6, 2
          ┌─┐
          │.│ 3
          │.│ 2
          │.│ 1
          └─┘

        Birds (bands.chart:6): 13 finds
          rows 3-5, stitch 9, as drawn, with # knitted as .
          again at stitches 6, 3
          ┌─┐
          │.│ 5
          │.│ 4
          │.│ 3
          └─┘

          rows 2-4, stitch 9, as drawn, with # knitted as .
          again at stitches 6, 3
          ┌─┐
          │.│ 4
          │.│ 3
          │.│ 2
          └─┘

          rows 1-3, stitch 9, as drawn, with # knitted as .
          again at stitches 6, 5, 4, 3, 2, 1
          ┌─┐
          │.│ 3
          │.│ 2
          │.│ 1
          └─┘

        19 finds in 2 of 3 charts.

        """,
    }
  })
}

test "a motif with marked stitches has repeats too" with scenarios {
  with_library(bands, () => {
    expect run_command("find db - --brief --any ? --margin 0", input: "#?#\n#.#\n")
      == CommandResult {
        stdout: """
          Birds (bands.chart:6): 2 finds
            rows 4-5, stitches 5-7, as drawn, with # . knitted as x .
            ┌─────┐
            │x . x│ 5
            │x . x│ 4
            └─────┘

            rows 2-3, stitches 6-8, as drawn, with # . knitted as . x
            ┌─────┐
            │. . .│ 3
            │. x .│ 2
            └─────┘

          Lice (bands.chart:13): 5 finds
            rows 1-2, stitches 13-15, upside down, with # . knitted as . a
            again at stitches 7-9, 1-3
            ┌─────┐
            │. a .│ 2
            │. . .│ 1
            └─────┘

            rows 1-2, stitches 10-12, upside down, with # . knitted as . b
            again at stitches 4-6
            ┌─────┐
            │. b .│ 2
            │. . .│ 1
            └─────┘

          7 finds in 2 of 3 charts.

          """,
      }
  })
}

test "a motif as wide as a round chart has a find in each column, and repeats" with scenarios {
  with_yarn(() => {
    expect run_command("find db - --brief", input: "#.#.\n") == CommandResult {
      stdout: """
        Toe (yarn/socks/Toe.CHART:1): 4 finds
          row 1, stitches 1-4, as drawn, with # . knitted as # .
          again at stitches 3-2 across the side edge
          ┌───────┐
          │# . # .│ 1
          └───────┘

          row 1, stitches 4-3 across the side edge, as drawn, with # . knitted as . #
          again at stitches 2-1 across the side edge
          ┌───────┐
          │. # . #│ 1
          └───────┘

        4 finds in 1 of 3 charts.

        """,
    }
  })
}

test "without --brief, every repeat is drawn" with scenarios {
  with_library(bands, () => {
    expect run_command("find db - --margin 0", input: ".#.\n###\n.#.\n") == CommandResult {
      stdout: """
        Cuff (bands.chart:1): 3 finds
          rows 1-3, stitches 7-9, as drawn, with . # knitted as . #
          ┌─────┐
          │. # .│ 3
          │# # #│ 2
          │. # .│ 1
          └─────┘

          rows 1-3, stitches 3-5, as drawn, with . # knitted as . #
          ┌─────┐
          │. # .│ 3
          │# # #│ 2
          │. # .│ 1
          └─────┘

          rows 1-3, stitches 11-1 across the side edge, as drawn, with . # knitted as . #
          ┌─────┐
          │. # .│ 3
          │# # #│ 2
          │. # .│ 1
          └─────┘

        3 finds in 1 of 3 charts.

        """,
    }
  })
}

const crosses = Library {
  file: "c.chart",
  text: """
    ...|.#.|.#.|.x.|.#.
    ###|###|###|###|###
    .#.|.#.|...|.#.|.#.
    """,
  counts: "1 chart with 57 stitches",
}

test "a near find only repeats one that has the same stitches off" with scenarios {
  with_library(crosses, () => {
    expect run_command("find db - --brief --off 1 -m 0", input: ".#.\n###\n.#.") == CommandResult {
      stdout: """
        c.chart:1: 5 finds
          rows 1-3, stitches 17-19, as drawn, with . # knitted as . #
          1 stitch off: row 3 stitch 18
          again at stitches 5-7
          ┌─────┐
          │. . .│ 3
          │# # #│ 2
          │. # .│ 1
          └─────┘

          rows 1-3, stitches 13-15, as drawn, with . # knitted as . #
          again at stitches 1-3
          ┌─────┐
          │. # .│ 3
          │# # #│ 2
          │. # .│ 1
          └─────┘

          rows 1-3, stitches 9-11, as drawn, with . # knitted as . #
          1 stitch off: row 1 stitch 10
          ┌─────┐
          │. # .│ 3
          │# # #│ 2
          │. . .│ 1
          └─────┘

        5 finds in 1 of 1 chart.

        """,
    }
  })
}

test "near finds that are one stitch wide have repeats, in wide symbols too" with scenarios {
  with_yarn(() => {
    expect run_command("find db - --brief --off 1 --margin 0", input: "a\na\nb\n")
      == CommandResult {
        stdout: """
          yarn/band.chart:1: 3 finds
            rows 1-3, stitch 3, as drawn, with a b knitted as x o
            1 stitch off: row 3 stitch 3
            again at stitch 1
            ┌─┐
            │o│ 3
            │x│ 2
            │o│ 1
            └─┘

            rows 1-3, stitch 2, as drawn, with a b knitted as x o
            ┌─┐
            │x│ 3
            │x│ 2
            │o│ 1
            └─┘

          Tähti (yarn/hat.chart:2): 3 finds
            rows 1-3, stitch 4, upside down, with a b knitted as . 🟥
            again at stitch 3
            ┌──┐
            │🟥│ 3
            │. │ 2
            │. │ 1
            └──┘

            rows 1-3, stitch 2, as drawn, with a b knitted as 🟥 .
            ┌──┐
            │🟥│ 3
            │🟥│ 2
            │. │ 1
            └──┘

          6 finds in 2 of 3 charts.

          """,
      }
  })
}

test "a margin may be wider than the chart, with --brief and --off too" with scenarios {
  with_library(indented_charts, () => {
    expect run_command("find db - --brief --off 1 --margin 1000", input: ".#.\n###\n.#.\n")
      == CommandResult {
        stdout: """
          Crosses (good.chart:7): 4 finds
            rows 1-3, stitches 10-12, as drawn, with . # knitted as . #
            ┌─────┐
            │. # .│. # . . # . . # .  3
            │# # #│# . # # # . # . #  2
            │. # .│. # . . # . . # .  1
            └─────┘

            rows 1-3, stitches 7-9, as drawn, with . # knitted as . #
            1 stitch off: row 2 stitch 8
            again at stitches 1-3
                  ┌─────┐
             . # .│. # .│. # . . # .  3
             # # #│# . #│# # . # . #  2
             . # .│. # .│. # . . # .  1
                  └─────┘

            rows 1-3, stitches 4-6, as drawn, with . # knitted as . #
            1 stitch off: row 2 stitch 4
                        ┌─────┐
             . # . . # .│. # .│. # .  3
             # # # # . #│# # .│# . #  2
             . # . . # .│. # .│. # .  1
                        └─────┘

          4 finds in 1 of 4 charts.

          """,
      }
  })
}

test "a brief search that finds nothing exits with 1" with scenarios {
  with_library(bands, () => {
    expect run_command("find db - --brief" + each("", " --off 1"), input: "abcde")
      == CommandResult { exit_code: 1, stdout: "0 finds in 0 of 3 charts.\n" }
  })
}

test "--help has --brief" with scenarios {
  with_tool(() => { expect run_command("find --help").stdout.contains("--brief") })
}
