// Describes a find, and draws it in its surroundings.
//
// Here rows count from 1 at the bottom and stitches from 1 at the right, as knitters read a chart.
import printf
import unicode
import ./charts { Chart, Knitting, Symbol }
import ./loose { Loose, OffCount }
import ./matcher { Find }
import ./motif { Mirror, Point }
import ./near
import ./records { Record }
import ./sections { Unreadable }
import ./strips { Strips }

// Returns a line such as "Cuff (mittens.chart:12): 2 finds, at best 1 stitch off".
pub fn heading(chart: Record, find_count: Size, least_off: OffCount = 0) -> Text {
  title = chart.title.utf8() else fail Unreadable.damaged
  at_best = if least_off == 0 { "" } else { ", at best {stitches_off(least_off)}" }
  "{printf.replace_control_chars(title)}: {find_count.with_noun("find", "finds")}{at_best}\n"
}

fn stitches_off(count: Size) -> Text { "{count.with_noun("stitch", "stitches")} off" }

// A chart whose symbols have been checked.
pub data Drawable { knitting: Knitting, palette: List<Symbol>, stitches: Strips }

pub fn Drawable.of(chart: Record) -> Drawable {
  var palette = List<Symbol>()
  for character in (chart.palette.utf8() else fail Unreadable.damaged).chars {
    palette.push(Symbol.of(character) else fail Unreadable.damaged)
  }

  Drawable { knitting: chart.knitting, palette, stitches: chart.stitches }
}

// The stitches that a find covers. (x, y) is the top left one.
data Frame { x: Size, y: Size, width: Size, height: Size }

fn Frame.of(sought: Chart, find: Find) -> Frame {
  Frame { x: find.x, y: find.y, width: sought.grid.width, height: sought.grid.height }
}

// Adds a find's description and picture, and a blank line. `again` has the column of each repeat
// that's to be named with it.
pub fn show(
  edit out: Text,
  chart: Drawable,
  sought: Chart,
  find: Find,
  margin: Size,
  again: [Size] = [],
) {
  frame = Frame.of(sought, find)
  describe(edit out, chart, sought, find)
  name_repeats(edit out, chart, frame, again)
  draw(edit out, chart, frame, margin)
  out.add("\n")
}

// The same for a loose motif, with a line for any stitches that are off.
pub fn show_near(
  edit out: Text,
  chart: Drawable,
  sought: Loose,
  find: near.Find,
  details: near.Details,
  margin: Size,
  again: [Size] = [],
) {
  frame = Frame { x: find.x, y: find.y, width: sought.width, height: sought.height }
  locate(edit out, chart, frame)
  out.add(mirror_words(sought.palette, find.mirror))
  for symbol in details.knitted_as { out.add(" {symbol}") }
  out.add("\n")

  if not details.off.is_empty() {
    (width, height) = (chart.stitches.width, chart.stitches.height)
    names = details.off.map(at => {
      "row {height - frame.y - at.y} stitch {width - (frame.x + at.x) % width}"
    })

    out.add("  {stitches_off(names.size)}: {names.join(", ")}\n")
  }

  name_repeats(edit out, chart, frame, again)
  draw(edit out, chart, frame, margin)
  out.add("\n")
}

// Returns about how many bytes `show_near` adds.
pub fn near_size(chart: Strips, sought: Loose, margin: Size) -> Size {
  lines = min(sought.height + 2 * margin, chart.height) + 4
  columns = min(sought.width + 2 * margin, chart.width) + 8
  2 * lines * columns + 8 * sought.width + 20 * sought.max_off
}

// Adds a line that says where and how the motif was found.
fn describe(edit out: Text, chart: Drawable, sought: Chart, find: Find) {
  locate(edit out, chart, Frame.of(sought, find))
  out.add(mirror_words(sought.palette, find.mirror))
  for anchor in anchors(sought, find.mirror) {
    out.add(" {symbol_at(chart, find.x + anchor.x, find.y + anchor.y)}")
  }

  out.add("\n")
}

fn locate(edit out: Text, chart: Drawable, frame: Frame) {
  top = chart.stitches.height - frame.y
  out.add("  {span("row", "rows", top - frame.height + 1, top)}")
  out.add(if frame.width == 1 { ", stitch " } else { ", stitches " })
  number_stitches(edit out, chart, frame)
}

// Adds a line such as "  again at stitches 21-27, 14-20", unless there are no repeats.
fn name_repeats(edit out: Text, chart: Drawable, frame: Frame, columns: [Size]) {
  if columns.is_empty() { return }

  is_one_stitch = frame.width == 1 and columns.size == 1
  out.add(if is_one_stitch { "  again at stitch " } else { "  again at stitches " })
  for i, x in columns {
    if i > 0 { out.add(", ") }
    number_stitches(edit out, chart, Frame { ..frame, x })
  }

  out.add("\n")
}

// Adds "8", "7-13" or "22-4 across the side edge".
fn number_stitches(edit out: Text, chart: Drawable, frame: Frame) {
  (width, right) = (chart.stitches.width, frame.x + frame.width - 1)
  if frame.width > 1 { out.add("{width - right % width}-") }
  out.add("{width - frame.x}")
  if right >= width { out.add(" across the side edge") }
}

pub fn mirror_words(palette: [Symbol], mirror: Mirror) -> Text {
  var words = ", {mirror.description}, with"
  for symbol in palette { words.add(" {symbol}") }
  words + " knitted as"
}

// Returns a stitch of each of the motif's colors, once it has been mirrored.
pub fn anchors(sought: Chart, mirror: Mirror) -> List<Point> {
  List.filled_by(sought.palette.size, color => {
    at = sought.grid.stitches.find(u32(color)) else panic("a palette has only colors that are used")
    mirror.apply(Point { x: at % sought.grid.width, y: at / sought.grid.width }, sought.grid)
  })
}

// Returns how many stitches to show on the left and on the right of a find at column x.
pub inline fn margins(
  knitting: Knitting,
  chart_width: Int,
  x: Int,
  width: Int,
  margin: Int,
) -> (Int, Int) {
  // A round chart goes on past its edges, until a stitch would be shown twice.
  spare = chart_width - width
  match knitting {
    :flat => (min(margin, x), min(margin, spare - x))
    :round => (min(margin, spare / 2), min(margin, spare - spare / 2))
  }
}

fn span(singular: Str, plural: Str, first: Int, last: Int) -> Text {
  if first == last { "{singular} {first}" } else { "{plural} {first}-{last}" }
}

// Adds a picture of the find in a frame, with up to `margin` stitches on each side of it.
fn draw(edit out: Text, chart: Drawable, frame: Frame, margin: Size) {
  (width, height) = (chart.stitches.width, chart.stitches.height)
  (right, bottom) = (frame.x + frame.width, frame.y + frame.height)
  (before, after) = margins(chart.knitting, width, frame.x, frame.width, margin)

  // Each stitch has a gap on its left, which is where the frame's sides go.
  symbol_width = chart.palette.map(symbol => unicode.char_width(symbol)).max() else 1
  indent = " ".repeat(2 + before * (symbol_width + 1))
  rule = "─".repeat(frame.width * (symbol_width + 1) - 1)

  for y in max(frame.y - margin, 0)..min(bottom + margin, height) {
    if y == frame.y { out.add("{indent}┌{rule}┐\n") }
    out.add("  ")
    for x in frame.x - before..=right + after {
      out.add(if frame.y <= y < bottom and (x == frame.x or x == right) { "│" } else { " " })
      if x == right + after { break }
      symbol = symbol_at(chart, x, y)
      out.push_char(symbol)
      if symbol_width > 1 and unicode.char_width(symbol) == 1 { out.push(' ') }
    }

    out.add(" {height - y}\n")
    if y == bottom - 1 { out.add("{indent}└{rule}┘\n") }
  }
}

// The column may be past either side edge.
pub fn symbol_at(chart: Drawable, x: Int, y: Int) -> Symbol {
  color = chart.stitches.color_at(x.floor_mod(chart.stitches.width), y)
  chart.palette.get(color) else fail Unreadable.damaged
}
