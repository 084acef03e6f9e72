// Searches with --any and --off.
import server/scenarios { CommandResult, run_command }
import ../main { Library, indented_charts, trouble, with_library }

const stars = Library {
  file: "a.chart",
  text: """
    flat: Cuff
    ..#..
    .#.#.
    ##.##
    .###.
    .x#..

    flat: Hat
    wwrww
    wrrrw
    rrwrw
    wrrrw
    wwrww

    round: Mitten
    wbgbbbwb
    wwbbbbbw
    bwwbbbww
    wwbbbbbw
    wbwbbbgb
    """,
  counts: "3 charts with 90 stitches",
}

const marked_star = "?.#.??\n.###.?\n##.##?\n.###.?\n?.#.??\n"

test "a marked stitch matches anything, and a column of them at the edge is dropped"
    with scenarios {
  with_library(stars, () => {
    expect run_command("find db - --any ? --margin 1", input: marked_star) == CommandResult {
      stdout: """
        Mitten (a.chart:15): 1 find
          rows 1-5, stitches 6-2 across the side edge, as drawn, with . # knitted as b w
            ┌─────────┐
           b│w b w b g│b  5
           b│b w w w b│b  4
           b│w w b w w│b  3
           b│b w w w b│b  2
           b│g b w b w│b  1
            └─────────┘

        1 find in 1 of 3 charts.

        """,
    }
  })
}

test "near finds name the stitches that are off, and the closest chart is first" with scenarios {
  with_library(stars, () => {
    expect run_command("find db - --any ? --off 2 --margin 0", input: marked_star)
      == CommandResult {
        stdout: """
          Mitten (a.chart:15): 1 find
            rows 1-5, stitches 6-2 across the side edge, as drawn, with . # knitted as b w
            ┌─────────┐
            │w b w b g│ 5
            │b w w w b│ 4
            │w w b w w│ 3
            │b w w w b│ 2
            │g b w b w│ 1
            └─────────┘

          Hat (a.chart:8): 1 find, at best 1 stitch off
            rows 1-5, stitches 1-5, as drawn, with . # knitted as w r
            1 stitch off: row 3 stitch 1
            ┌─────────┐
            │w w r w w│ 5
            │w r r r w│ 4
            │r r w r w│ 3
            │w r r r w│ 2
            │w w r w w│ 1
            └─────────┘

          Cuff (a.chart:1): 1 find, at best 2 stitches off
            rows 1-5, stitches 1-5, as drawn, with . # knitted as . #
            2 stitches off: row 4 stitch 3, row 1 stitch 4
            ┌─────────┐
            │. . # . .│ 5
            │. # . # .│ 4
            │# # . # #│ 3
            │. # # # .│ 2
            │. x # . .│ 1
            └─────────┘

          3 finds in 3 of 3 charts.

          """,
      }
  })
}

test "a list says how close each chart is" with scenarios {
  with_library(stars, () => {
    star = "..#..\n.###.\n##.##\n.###.\n..#..\n"
    expect run_command("find db - --off 2 --list", input: star) == CommandResult {
      stdout: """
        Hat (a.chart:8): 1 find, at best 1 stitch off
        Cuff (a.chart:1): 1 find, at best 2 stitches off
        2 finds in 2 of 3 charts.

        """,
    }
  })
}

const single_rows = Library {
  file: "b.chart",
  text: "flat: Plain\noooo\n\nflat: Stripes\nxcba\n\nflat: Dot\nooo?\n",
  counts: "3 charts with 12 stitches",
}

test "each color keeps a stitch, and a tie goes to the first symbols" with scenarios {
  with_library(single_rows, () => {
    expect run_command("find db - --off 2 --margin 0", input: "#...\n") == CommandResult {
      stdout: """
        Dot (b.chart:7): 1 find
          row 1, stitches 1-4, mirrored, with # . knitted as ? o
          ┌───────┐
          │o o o ?│ 1
          └───────┘

        Stripes (b.chart:4): 1 find, at best 2 stitches off
          row 1, stitches 1-4, as drawn, with # . knitted as x a
          2 stitches off: row 1 stitch 3, row 1 stitch 2
          ┌───────┐
          │x c b a│ 1
          └───────┘

        2 finds in 2 of 3 charts.

        """,
    }
  })
}

test "no character is special unless --any names it, and that one needn't occur" with scenarios {
  with_library(single_rows, () => {
    options = each("", " --off 0", " --any -", " --any 🟥 --off 0")
    expect run_command("find db - --list{options}", input: "?...\n")
      == CommandResult { stdout: "Dot (b.chart:7): 1 find\n1 find in 1 of 3 charts.\n" }
  })
}

test "a loose motif that's nowhere exits with 1" with scenarios {
  with_library(single_rows, () => {
    expect run_command(each("find db - --off 9", "find db - --any a -l"), input: "ab\nba")
      == CommandResult { exit_code: 1, stdout: "0 finds in 0 of 3 charts.\n" }
  })
}

test "a bad --any or --off is refused" with scenarios {
  with_library(single_rows, () => {
    expect run_command("find db - --any ?", input: "??\n??\n")
      == trouble("motif: -: the motif has only the character that --any names\n")
    for mark in ["", "??", "\u{a0}", "\u{ad}", "\u{301}", "\u{1b}", "a\u{308}", "🇫🇮"] {
      expect run_command("find db - --any={mark}", input: "#.")
        == trouble("motif: --any must be one character that could be a stitch\n")
    }

    for count in ["-1", "10", "1.5", "two", "99999999999999999999"] {
      result = run_command("find db - --off {count}", input: "#.")
      expect result.exit_code == 2 and result.stdout == "" and result.stderr.contains("--off")
    }
  })
}

test "plain knitting has no find, but a fleck in it can be one" with scenarios {
  with_library(indented_charts, () => {
    expect run_command("find db - --off 4", input: "#...#\n.....\n.....\n.....\n#...#\n")
      == CommandResult {
        stdout: """
          Fleck (good.chart:19): 1 find, at best 3 stitches off
            rows 1-5, stitches 1-5, as drawn, with # . knitted as x o
            3 stitches off: row 5 stitch 5, row 5 stitch 1, row 1 stitch 5
            ┌─────────┐
            │o o o o o│ 5
            │o o o o o│ 4
            │o o o o o│ 3
            │o o o o o│ 2
            │o o o o x│ 1
            └─────────┘

          1 find in 1 of 4 charts.

          """,
      }
  })
}
