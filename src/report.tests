import ./samples { chart_of, stored }

fn shown(chart: Str, sought: Str, find: Find, margin: Size) -> Text {
  var out = ""
  indexed = stored(chart_of(chart)).drawable()
  motif = chart_of(sought)
  show(edit out, indexed, Shape.of(motif), describe(indexed, motif, [find])[0], margin)
  out
}

test "a find is framed among its neighbors, as far as a flat chart goes" {
  expect shown(
    "...... ...... ..#... .##... ......",
    "ab aa",
    Find { x: 1, y: 2, mirror: :left_right },
    2,
  ) == """
      rows 2-3, stitches 4-5, mirrored, with a b knitted as # .
       . . . . .  5
       . . . . .  4
        ┌───┐
       .│. #│. .  3
       .│# #│. .  2
        └───┘
       . . . . .  1


    """
}

test "a round chart is drawn on across its edge, but no stitch twice" {
  expect shown("round: abcde", "xy", Find { x: 4, y: 0, mirror: :as_drawn }, 9) == """
      row 1, stitches 5-1 across the side edge, as drawn, with x y knitted as e a
        ┌───┐
       d│e a│b c  1
        └───┘


    """
}

test "wide symbols stay in their columns" {
  expect shown("🟥. .🟥", "ab ba", Find { x: 0, y: 0, mirror: :as_drawn }, 0) == """
      rows 1-2, stitches 1-2, as drawn, with a b knitted as 🟥 .
      ┌─────┐
      │🟥 . │ 2
      │.  🟥│ 1
      └─────┘


    """
}

test "the stitches that are off are named in the chart's numbers, across its edge too" {
  chart = stored(chart_of("round: .... x.xo ..#o .... ....")).drawable()
  sought = try Loose.of(chart_of("?ba bba"), '?', 2)
  details = near.Details {
    knitted_as: ['o', 'x'],
    off: [Point { x: 2, y: 0 }, Point { x: 0, y: 1 }],
  }

  find = near.Find { x: 2, y: 1, mirror: :both, off: 2 }
  var out = ""
  described = Description.of_near(find, details, 0)
  show(edit out, chart, Shape.of_loose(sought), described, 0)
  expect out == """
      rows 3-4, stitches 4-2 across the side edge, mirrored and upside down, with b a knitted as o x
      2 stitches off: row 4 stitch 4, row 3 stitch 2
      ┌─────┐
      │x o x│ 4
      │# o .│ 3
      └─────┘


    """
}

// The chart is round, and has 25 stitches.
fn again_line(motif_width: Size, columns: [Size]) -> Text {
  var out = ""
  chart = stored(chart_of("round: {".".repeat(25)}")).drawable()
  frame = Frame { x: 0, y: 0, width: motif_width, height: 1 }
  name_repeats(edit out, chart, frame, columns)
  out
}

test "repeats are named by their own stitch numbers" {
  expect again_line(7, []) == ""
  expect again_line(7, [7]) == "  again at stitches 12-18\n"
  expect again_line(7, [4, 18, 21]) == "  again at stitches 15-21, 1-7, 23-4 across the side edge\n"
  expect again_line(25, [1]) == "  again at stitches 25-24 across the side edge\n"
  expect again_line(1, [17]) == "  again at stitch 8\n"
  expect again_line(1, [17, 24]) == "  again at stitches 8, 1\n"
}

test "a heading says how close a chart is, unless it has an exact find" {
  chart = stored(chart_of("#")).open()
  expect heading(chart, 2, 0) == "f:1: 2 finds\n"
  expect heading(chart, 2, 1) == "f:1: 2 finds, at best 1 stitch off\n"
  expect heading(chart, 1, 9) == "f:1: 1 find, at best 9 stitches off\n"
}

test "a heading is safe to print" {
  expect heading(stored(charts.parse("flat: A\u{1b}[2J\n#")[0]).open(), 2, 0)
    == "A\u{fffd}[2J (f:1): 2 finds\n"
  expect heading(stored(chart_of("#")).open(), 1, 0) == "f:1: 1 find\n"
}

test "a color that has no symbol is damage" {
  chart = stored(Chart { ..chart_of("ab"), palette: ['a'] }).drawable()
  expect symbol_at(chart, 1, 0) fails Unreadable.damaged
}
