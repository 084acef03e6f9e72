// Describes a find, and draws it in its surroundings.
//
// Here rows count from 1 at the bottom and stitches from 1 at the right, as knitters read a chart.
import printf
import unicode
import ./charts { Chart, Knitting, Symbol }
import ./matcher { Find }
import ./motif { Mirror, Point }
import ./records { Record }
import ./sections { Unreadable }
import ./strips { Strips }

// Returns a line such as "Cuff (mittens.chart:12): 2 finds".
pub fn heading(chart: Record, find_count: Size) -> Text {
  title = chart.title.utf8() else fail Unreadable.damaged
  "{printf.replace_control_chars(title)}: {find_count.with_noun("find", "finds")}\n"
}

// A chart whose symbols have been checked.
pub data Drawable { knitting: Knitting, palette: List<Symbol>, stitches: Strips }

pub fn Drawable.of(chart: Record) -> Drawable {
  var palette = List<Symbol>()
  for character in (chart.palette.utf8() else fail Unreadable.damaged).chars {
    palette.push(Symbol.of(character) else fail Unreadable.damaged)
  }

  Drawable { knitting: chart.knitting, palette, stitches: chart.stitches }
}

// Adds a find's description and picture, and a blank line.
pub fn show(edit out: Text, chart: Drawable, sought: Chart, find: Find, margin: Size) {
  describe(edit out, chart, sought, find)
  draw(edit out, chart, sought, find, margin)
  out.add("\n")
}

// Adds a line that says where and how the motif was found.
fn describe(edit out: Text, chart: Drawable, sought: Chart, find: Find) {
  (width, height) = (chart.stitches.width, chart.stitches.height)
  right = find.x + sought.grid.width - 1
  out.add("  {span("row", "rows", height - find.y - sought.grid.height + 1, height - find.y)}")
  out.add(", {span("stitch", "stitches", width - right % width, width - find.x)}")
  if right >= width { out.add(" across the side edge") }
  out.add(mirror_words(sought, find.mirror))
  for anchor in anchors(sought, find.mirror) {
    out.add(" {symbol_at(chart, find.x + anchor.x, find.y + anchor.y)}")
  }

  out.add("\n")
}

pub fn mirror_words(sought: Chart, mirror: Mirror) -> Text {
  var words = ", {mirror.description}, with"
  for symbol in sought.palette { words.add(" {symbol}") }
  words + " knitted as"
}

// Returns a stitch of each of the motif's colors, once it has been mirrored.
pub fn anchors(sought: Chart, mirror: Mirror) -> List<Point> {
  List.filled_by(sought.palette.size, color => {
    at = sought.grid.stitches.find(u32(color)) else panic("a palette has only colors that are used")
    mirror.apply(Point { x: at % sought.grid.width, y: at / sought.grid.width }, sought.grid)
  })
}

// Returns how many stitches to show on the left and on the right of a find at column x.
pub inline fn margins(
  knitting: Knitting,
  chart_width: Int,
  x: Int,
  width: Int,
  margin: Int,
) -> (Int, Int) {
  // A round chart goes on past its edges, until a stitch would be shown twice.
  spare = chart_width - width
  match knitting {
    :flat => (min(margin, x), min(margin, spare - x))
    :round => (min(margin, spare / 2), min(margin, spare - spare / 2))
  }
}

fn span(singular: Str, plural: Str, first: Int, last: Int) -> Text {
  if first == last { "{singular} {first}" } else { "{plural} {first}-{last}" }
}

// Adds a picture of the find in a frame, with up to `margin` stitches on each side of it.
fn draw(edit out: Text, chart: Drawable, sought: Chart, find: Find, margin: Size) {
  (width, height) = (chart.stitches.width, chart.stitches.height)
  (right, bottom) = (find.x + sought.grid.width, find.y + sought.grid.height)
  (before, after) = margins(chart.knitting, width, find.x, sought.grid.width, margin)

  // Each stitch has a gap on its left, which is where the frame's sides go.
  symbol_width = chart.palette.map(symbol => unicode.char_width(symbol)).max() else 1
  indent = " ".repeat(2 + before * (symbol_width + 1))
  rule = "─".repeat(sought.grid.width * (symbol_width + 1) - 1)

  for y in max(find.y - margin, 0)..min(bottom + margin, height) {
    if y == find.y { out.add("{indent}┌{rule}┐\n") }
    out.add("  ")
    for x in find.x - before..=right + after {
      out.add(if find.y <= y < bottom and (x == find.x or x == right) { "│" } else { " " })
      if x == right + after { break }
      symbol = symbol_at(chart, x, y)
      out.push_char(symbol)
      if symbol_width > 1 and unicode.char_width(symbol) == 1 { out.push(' ') }
    }

    out.add(" {height - y}\n")
    if y == bottom - 1 { out.add("{indent}└{rule}┘\n") }
  }
}

// The column may be past either side edge.
fn symbol_at(chart: Drawable, x: Int, y: Int) -> Symbol {
  color = chart.stitches.color_at(x.floor_mod(chart.stitches.width), y)
  chart.palette.get(color) else fail Unreadable.damaged
}
