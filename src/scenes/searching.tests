// Searches for an exact motif.
import server/scenarios { CommandResult, run_command }
import ../main { trouble, with_index, with_yarn }

test "each find is shown in its surroundings" with scenarios {
  with_index(() => {
    expect run_command("find db vee --margin 1") == CommandResult {
      stdout: """
        Cuff (charts/mittens.chart:1): 1 find
          rows 1-3, stitches 2-6, as drawn, with a . knitted as # .
          ┌─────────┐
          │# . . . #│.  3
          │. # . # .│.  2
          │. . # . .│.  1
          └─────────┘

        Thumb (charts/mittens.chart:6): 1 find
          rows 2-4, stitches 2-6, upside down, with a . knitted as o x
           x x x x x x x  5
            ┌─────────┐
           x│x x o x x│x  4
           x│x o x o x│x  3
           x│o x x x o│x  2
            └─────────┘
           x x x x x x x  1

        2 finds in 2 of 3 charts.

        """,
    }
  })
}

test "the charts can just be listed, and a motif can be typed in" with scenarios {
  with_index(() => {
    expect run_command("find db - --list", input: "?") == CommandResult {
      stdout: """
        Cuff (charts/mittens.chart:1): 18 finds
        Thumb (charts/mittens.chart:6): 35 finds
        charts/old/dot.CHART:1: 1 find
        54 finds in 3 of 3 charts.

        """,
    }
  })
}

test "finding nothing exits with 1" with scenarios {
  with_index(() => {
    expect run_command("find db -", input: "abc")
      == CommandResult { exit_code: 1, stdout: "0 finds in 0 of 3 charts.\n" }
  })
}

test "a bad motif, index or margin is refused" with scenarios {
  with_index(() => {
    expect run_command("find db -", input: "")
      == trouble("motif: -: expected one motif, but there are 0\n")
    expect run_command("find db charts/mittens.chart")
      == trouble("motif: charts/mittens.chart: expected one motif, but there are 2\n")
    expect run_command("find db -", input: "a b")
      == trouble("motif: -:1: a row can't have spaces, and a heading starts with flat: or round:\n")
    expect run_command("find db nothing") == trouble("motif: nothing: no such file or folder\n")
    expect run_command("find nothing vee") == trouble("motif: nothing: no such file or folder\n")
    expect run_command("find vee vee") == trouble("motif: vee: this isn't a motif index\n")
    expect run_command("find db vee --margin -1").exit_code == 2
  })
}

test "wide symbols are drawn in their columns" with scenarios {
  with_yarn(() => {
    expect run_command("find db - --margin 1", input: "abb\naaa\n") == CommandResult {
      stdout: """
        Tähti (yarn/hat.chart:2): 1 find
          rows 2-3, stitches 2-4, mirrored and upside down, with a b knitted as 🟥 .
          ┌────────┐
          │🟥 🟥 🟥│.   3
          │.  .  🟥│.   2
          └────────┘
           .  .  .  .   1

        1 find in 1 of 3 charts.

        """,
    }
  })
}
