// Describes a find, and draws it in its surroundings.
//
// Here rows count from 1 at the bottom and stitches from 1 at the right, as knitters read a chart.
import printf
import unicode
import ./charts { Chart, Knitting, Symbol }
import ./loose { Loose, OffCount }
import ./matcher { Find }
import ./motif { Mirror, Point }
import ./near
import ./records { Record }
import ./sections { Unreadable }
import ./strips { Strips }

// Returns a line such as "Cuff (mittens.chart:12): 2 finds, at best 1 stitch off".
pub fn heading(chart: Record, find_count: Size, least_off: OffCount) -> Text {
  title = chart.title.utf8() else fail Unreadable.damaged
  at_best = if least_off == 0 { "" } else { ", at best {stitches_off(least_off)}" }
  "{printf.replace_control_chars(title)}: {find_count.with_noun("find", "finds")}{at_best}\n"
}

fn stitches_off(count: Size) -> Text { "{count.with_noun("stitch", "stitches")} off" }

// A chart whose symbols have been checked.
pub data Drawable { knitting: Knitting, palette: List<Symbol>, stitches: Strips }

pub fn Drawable.of(chart: Record) -> Drawable {
  var palette = List<Symbol>()
  for character in (chart.palette.utf8() else fail Unreadable.damaged).chars {
    palette.push(Symbol.of(character) else fail Unreadable.damaged)
  }

  Drawable { knitting: chart.knitting, palette, stitches: chart.stitches }
}

// The stitches that a find covers. (x, y) is the top left one.
data Frame { x: Size, y: Size, width: Size, height: Size }

// What's the same in all the finds of a motif, whether it's exact or loose.
pub data Shape { width: Size, height: Size, palette: [Symbol] }

pub fn Shape.of(sought: Chart) -> Shape {
  Shape { width: sought.grid.width, height: sought.grid.height, palette: sought.palette }
}

pub fn Shape.of_loose(sought: Loose) -> Shape {
  Shape { width: sought.width, height: sought.height, palette: sought.palette }
}

// All else that's said about a find. (x, y) is its top left stitch.
pub data Description {
  x: Size,
  y: Size,
  mirror: Mirror,
  knitted_as: List<Char>,  // The chart's symbol for each of the motif's colors.
  off: List<Point>,        // Counted from the frame's top left corner, and in reading order.
}

// Describes an exact motif's finds.
pub fn describe(chart: Drawable, sought: Chart, finds: [Find]) -> List<Description> {
  anchors_of = Mirror.all.map(mirror => anchors(sought, mirror))
  finds.map(find => Description {
    x: find.x,
    y: find.y,
    mirror: find.mirror,
    knitted_as: anchors_of[Int(find.mirror)].map(at => {
      Char(symbol_at(chart, find.x + at.x, find.y + at.y))
    }),
    off: [],
  })
}

// Describes a loose motif's find. That counts its rows from the top of the sheet that it's in, and
// `sheet_top` is which of the chart's rows that is.
pub fn Description.of_near(
  find: near.Find,
  take details: near.Details,
  sheet_top: Size,
) -> Description {
  near.Details { knitted_as, off } = take details
  Description { x: find.x, y: sheet_top + find.y, mirror: find.mirror, knitted_as, off }
}

// Adds a find's words and picture, and a blank line. `again` has the column of each repeat that's
// to be named with it.
pub fn show(
  edit out: Text,
  chart: Drawable,
  shape: Shape,
  find: Description,
  margin: Size,
  again: [Size] = [],
) {
  frame = Frame { x: find.x, y: find.y, width: shape.width, height: shape.height }
  locate(edit out, chart, frame)
  out.add(mirror_words(shape.palette, find.mirror))
  for symbol in find.knitted_as { out.add(" {symbol}") }
  out.add("\n")

  name_stitches_off(edit out, chart, frame, find.off)
  name_repeats(edit out, chart, frame, again)
  draw(edit out, chart, frame, margin)
  out.add("\n")
}

// Returns about how many bytes `show` adds for a loose motif's find. That only decides where an
// answer is cut into pieces, so it needn't be exact.
pub fn near_size(chart: Strips, sought: Loose, margin: Size) -> Size {
  // Besides the picture's rows, there are the words, the frame's top and bottom and a blank line.
  lines = min(sought.height + 2 * margin, chart.height) + 4

  // A stitch and its gap take 2 bytes. The indent, the frame's sides and the row's number take
  // about 16.
  line_size = 2 * min(sought.width + 2 * margin, chart.width) + 16

  // A "─" has 3 bytes, so the frame's top and bottom each take 4 more for each stitch.
  rules_size = 2 * 4 * sought.width
  lines * line_size + rules_size + sought.max_off * "row 100 stitch 100, ".size
}

fn locate(edit out: Text, chart: Drawable, frame: Frame) {
  top = chart.stitches.height - frame.y
  out.add("  {span("row", "rows", top - frame.height + 1, top)}")
  out.add(if frame.width == 1 { ", stitch " } else { ", stitches " })
  number_stitches(edit out, chart, frame)
}

// Adds a line such as "  1 stitch off: row 6 stitch 7", unless none is off.
fn name_stitches_off(edit out: Text, chart: Drawable, frame: Frame, off: [Point]) {
  if off.is_empty() { return }

  (width, height) = (chart.stitches.width, chart.stitches.height)
  names = off.map(at => "row {height - frame.y - at.y} stitch {width - (frame.x + at.x) % width}")
  out.add("  {stitches_off(names.size)}: {names.join(", ")}\n")
}

// Adds a line such as "  again at stitches 21-27, 14-20", unless there are no repeats.
fn name_repeats(edit out: Text, chart: Drawable, frame: Frame, columns: [Size]) {
  if columns.is_empty() { return }

  is_one_stitch = frame.width == 1 and columns.size == 1
  out.add(if is_one_stitch { "  again at stitch " } else { "  again at stitches " })
  for i, x in columns {
    if i > 0 { out.add(", ") }
    number_stitches(edit out, chart, Frame { ..frame, x })
  }

  out.add("\n")
}

// Adds "8", "7-13" or "22-4 across the side edge".
fn number_stitches(edit out: Text, chart: Drawable, frame: Frame) {
  (width, right) = (chart.stitches.width, frame.x + frame.width - 1)
  if frame.width > 1 { out.add("{width - right % width}-") }
  out.add("{width - frame.x}")
  if right >= width { out.add(" across the side edge") }
}

pub fn mirror_words(palette: [Symbol], mirror: Mirror) -> Text {
  var words = ", {mirror.description}, with"
  for symbol in palette { words.add(" {symbol}") }
  words + " knitted as"
}

// Returns a stitch of each of the motif's colors, once it has been mirrored.
pub fn anchors(sought: Chart, mirror: Mirror) -> List<Point> {
  List.filled_by(sought.palette.size, color => {
    at = sought.grid.stitches.find(u32(color)) else panic("a palette has only colors that are used")
    mirror.apply(Point { x: at % sought.grid.width, y: at / sought.grid.width }, sought.grid)
  })
}

// Returns how many stitches to show on the left and on the right of a find at column x.
pub inline fn margins(
  knitting: Knitting,
  chart_width: Int,
  x: Int,
  width: Int,
  margin: Int,
) -> (Int, Int) {
  // A round chart goes on past its edges, until a stitch would be shown twice.
  spare = chart_width - width
  match knitting {
    :flat => (min(margin, x), min(margin, spare - x))
    :round => (min(margin, spare / 2), min(margin, spare - spare / 2))
  }
}

fn span(singular: Str, plural: Str, first: Int, last: Int) -> Text {
  if first == last { "{singular} {first}" } else { "{plural} {first}-{last}" }
}

// Adds a picture of the find in a frame, with up to `margin` stitches on each side of it.
fn draw(edit out: Text, chart: Drawable, frame: Frame, margin: Size) {
  (width, height) = (chart.stitches.width, chart.stitches.height)
  (right, bottom) = (frame.x + frame.width, frame.y + frame.height)
  (before, after) = margins(chart.knitting, width, frame.x, frame.width, margin)

  // Each stitch has a gap on its left, which is where the frame's sides go.
  symbol_width = chart.palette.map(symbol => unicode.char_width(symbol)).max() else 1
  indent = " ".repeat(2 + before * (symbol_width + 1))
  rule = "─".repeat(frame.width * (symbol_width + 1) - 1)

  for y in max(frame.y - margin, 0)..min(bottom + margin, height) {
    if y == frame.y { out.add("{indent}┌{rule}┐\n") }
    out.add("  ")
    for x in frame.x - before..=right + after {
      out.add(if frame.y <= y < bottom and (x == frame.x or x == right) { "│" } else { " " })
      if x == right + after { break }
      symbol = symbol_at(chart, x, y)
      out.push_char(symbol)
      if symbol_width > 1 and unicode.char_width(symbol) == 1 { out.push(' ') }
    }

    out.add(" {height - y}\n")
    if y == bottom - 1 { out.add("{indent}└{rule}┘\n") }
  }
}

// The column may be past either side edge.
pub fn symbol_at(chart: Drawable, x: Int, y: Int) -> Symbol {
  color = chart.stitches.color_at(x.floor_mod(chart.stitches.width), y)
  chart.palette.get(color) else fail Unreadable.damaged
}
