// Rows that start with spaces.
import server/scenarios { CommandResult, read_file_bytes, run_command, write_file }
import ../main { indented_charts, trouble, with_index, with_library }

const indented =
  "this row is indented differently from the one above, and a space can't be a stitch"

test "a background of spaces is refused, in a motif and in a chart" with scenarios {
  with_index(() => {
    expect run_command("find db -", input: "##\n ##\n  ##\n") == trouble("motif: -:2: {indented}\n")

    before = read_file_bytes("db")
    write_file("cross.chart", "flat: Cross\n #\n###\n #\n")
    expect run_command("index cross.chart --out db")
      == trouble("motif: cross.chart:3: {indented}\nmotif: no index was written\n")
    expect read_file_bytes("db") == before
  })
}

test "spaces all down one side are dropped" with scenarios {
  with_library(indented_charts, () => {
    expect run_command("find db - --margin 0", input: "  ##..\n  .##. \n  ..##\n")
      == CommandResult {
        stdout: """
          Stripe (good.chart:1): 1 find
            rows 1-3, stitches 1-4, as drawn, with # . knitted as w .
            ┌───────┐
            │w w . .│ 3
            │. w w .│ 2
            │. . w w│ 1
            └───────┘

          1 find in 1 of 4 charts.

          """,
      }
  })
}
