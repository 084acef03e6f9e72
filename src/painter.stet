// Writes what report.stet does, but quickly, for charts whose symbols are ASCII.
//
// Each row that's needed is written out once, and a picture is pieced together from those. A piece
// is copied as whole vectors, and the next overwrites what went too far.
import hint
import ./blocks { block_size, load }
import ./charts { Chart }
import ./matcher { Find }
import ./motif { Mirror, Point }
import ./records { Record }
import ./report
import ./sections { Unreadable }
import ./strips { Strips, strip_height }

// How far a copy may read or write past the end of its text.
const spare = 2 * block_size

// Text in a buffer that's used again and again, so that it needn't be cleared.
pub type Canvas { bytes: List<u8> = [], size: Size = 0 }

pub fn Canvas.new() -> Canvas { Canvas {} }
pub fn Canvas.text(self) -> [u8] { @bytes[..@size] }
pub fn Canvas.clear(edit self) { @size = 0 }

pub inline fn Canvas.make_room(edit self, size: Int) {
  if @size + size + spare > @bytes.size { @bytes.grow_to(@size + size + spare, 0) }
}

fn Canvas.add(edit self, text: [u8]) {
  @make_room(text.size)
  @bytes[@size..@size + text.size].copy_from(text)
  @size += text.size
}

pub simd fn Canvas.add_heading(edit self, chart: Record, find_count: Size) {
  title = chart.title
  if find_count >= 1000 or title.count(byte => byte < ' ' or byte > '~') > 0 {
    @add(report.heading(chart, find_count))
    return
  }

  @add(title)
  var at = put_text(edit @bytes, @size, ": ")
  at = put_number(edit @bytes, at, find_count)
  at = put_text(edit @bytes, at, " finds") - Int(find_count == 1)
  @size = put_text(edit @bytes, at, "\n")
}

// Text with spare bytes after it.
data Padded { bytes: List<u8>, size: Size }

fn padded(text: Str) -> Padded {
  Padded { bytes: concat([text, List.filled(spare, u8(0))]), size: text.size }
}

// What's the same in every find of a motif.
pub type Style {
  motif: Chart,
  margin: Size,
  mirrors: List<MirrorStyle>,
  top_rule: Padded,  // With the indent of the next line.
  bottom_rule: Padded,
}

data MirrorStyle {
  words: Padded,         // Such as ", mirrored, with . # knitted as".
  anchors: List<Point>,  // A stitch of each of the motif's colors.
}

pub fn Style.new(motif: Chart, margin: Size) -> Style {
  mirrors = Mirror.all.map(mirror => MirrorStyle {
    words: padded(report.mirror_words(motif, mirror)),
    anchors: report.anchors(motif, mirror),
  })

  rule = "─".repeat(2 * motif.grid.width - 1)
  Style {
    motif,
    margin,
    mirrors,
    top_rule: padded("┌{rule}┐\n  "),
    bottom_rule: padded("└{rule}┘\n  "),
  }
}

// Returns how many bytes a find in this chart may take, if its symbols are ASCII.
pub inline fn Style.find_size(self, chart: Strips) -> Size {
  (rows, columns) = @window(chart)
  digits = u64(max(chart.width, chart.height)).ilog10() + 1
  words = "  rows -, stitches - across the side edge\n\n".size + 4 * digits
  colors = @mirrors[Int(Mirror.both)].words.size + 2 * @motif.palette.size
  frame = 2 * (@top_rule.size + 2 * min(@margin, columns)) + 4 * @motif.grid.height
  words + colors + frame + rows * (2 * columns + "    \n".size + digits)
}

// Returns the most rows and columns that a picture has.
inline fn Style.window(self, chart: Strips) -> (Size, Size) {
  (
    min(@motif.grid.height + 2 * @margin, chart.height),
    min(@motif.grid.width + 2 * @margin, chart.width),
  )
}

// A line of `Painter.lines` has the text that ends it in a picture, with its size in the last of
// these bytes. Then it has a space and a symbol for each stitch, and goes on round the chart.
const ending_size = 32

// Working space, for one chart after another.
pub type Painter { lines: List<u8> = [] }

pub fn Painter.new() -> Painter { Painter {} }

// Adds each find's description and picture, and a blank line. The finds are in reading order.
pub fn Painter.paint(edit self, style: Style, chart: Record, finds: [Find], edit canvas: Canvas) {
  if chart.stitches.color_bits < 8 and chart.palette.all(symbol => '!' <= symbol <= '~') {
    @paint_ascii(style, chart, finds, edit canvas)
    return
  }

  drawable = report.Drawable.of(chart)
  var text = ""
  for find in finds {
    text.clear()
    report.show(edit text, drawable, style.motif, find, style.margin)
    canvas.add(text)
  }
}

simd fn Painter.paint_ascii(
  edit self,
  style: Style,
  chart: Record,
  finds: [Find],
  edit canvas: Canvas,
) {
  (width, height) = (chart.stitches.width, chart.stitches.height)
  (motif_width, motif_height, margin) =
    (style.motif.grid.width, style.motif.grid.height, style.margin)
  is_round = chart.knitting is :round

  // The lines are a ring, in which a row takes the place of one that no later picture has.
  (rows, columns) = style.window(chart.stitches)
  ring_mask = (1 << u64(rows - 1).bit_width()) - 1
  line_size = (ending_size + 2 * (width + columns) + spare).round_up(block_size)
  @lines.grow_to((ring_mask + 1) * line_size, 0)
  canvas.make_room(finds.size * style.find_size(chart.stitches))

  edit out = canvas.bytes[..]
  var at = canvas.size, next_row = 0, last_y = -1
  var rows_words = [u8(0); 128], rows_words_size = 0
  for find in finds {
    (right, bottom) = (find.x + motif_width, find.y + motif_height)
    (first_row, end_row) = (max(find.y - margin, 0), min(bottom + margin, height))
    if find.y != last_y {
      for y in max(next_row, first_row)..end_row {
        write_line(
          edit @lines[(y & ring_mask) * line_size..],
          chart,
          y,
          if is_round { columns } else { 0 },
        )
      }

      (next_row, last_y) = (end_row, find.y)
      rows_words_size = put_rows(edit rows_words, height - bottom + 1, height - find.y, motif_width)
    }

    lines = @lines[..]
    at = put(edit out, at, rows_words, 0, rows_words_size)
    at = put_number(
      edit out,
      at,
      if right > width { 2 * width - right + 1 } else { width - right + 1 },
    )
    if motif_width > 1 {
      at = put_number(edit out, put_text(edit out, at, "-"), width - find.x)
    }

    if right > width { at = put_text(edit out, at, " across the side edge") }

    mirror = style.mirrors[Int(find.mirror)]
    at = put(edit out, at, mirror.words.bytes, 0, mirror.words.size)
    for anchor in mirror.anchors {
      line = ((find.y + anchor.y) & ring_mask) * line_size
      out.store_le16(at, lines.load_le16(line + ending_size + 2 * (find.x + anchor.x)))
      at += 2
    }

    at = put_text(edit out, at, "\n  ")

    (before, after) = report.margins(chart.knitting, width, find.x, motif_width, margin)
    start = ending_size
      + 2 * if find.x < before { find.x - before + width } else { find.x - before }
    for y in first_row..find.y {
      at = put_line(
        edit out,
        at,
        lines[(y & ring_mask) * line_size..],
        start,
        before + motif_width + after,
      )
    }

    at = put_rule(edit out, at, before, style.top_rule)
    for y in find.y..bottom {
      at = put_framed_line(
        edit out,
        at,
        lines[(y & ring_mask) * line_size..],
        start,
        before,
        motif_width,
        after,
      )
    }

    at = put_rule(edit out, at, before, style.bottom_rule)
    for y in bottom..end_row {
      at = put_line(
        edit out,
        at,
        lines[(y & ring_mask) * line_size..],
        start,
        before + motif_width + after,
      )
    }

    // The blank line takes the place of an indent.
    at = put_text(edit out, at - 2, "\n")
  }

  canvas.size = at
}

// Writes a row's line, with its first `again` stitches once more at the end.
inline fn write_line(edit line: [u8], chart: Record, y: Int, again: Int) {
  var size = put_number(edit line, put_text(edit line, 0, " "), chart.stitches.height - y)
  line[ending_size - 1] = u8(put_text(edit line, size, "\n  "))

  width = chart.stitches.width
  write_stitches(edit line[ending_size..], chart, y, width)
  write_stitches(edit line[ending_size + 2 * width..], chart, y, again)
  line[ending_size + 2 * (width + again)] = ' '
}

inline fn write_stitches(edit out: [u8], chart: Record, y: Int, count: Int) {
  (stitches, strip, bit) = (chart.stitches, y / strip_height, u8(1) << (y % strip_height))
  if stitches.layout is :yarns {
    (first, second) =
      (cell(chart, stitches.yarn_from(0, y)[0]), cell(chart, stitches.yarn_from(1, y)[0]))
    columns = stitches.columns(0, strip)
    for x in 0..count by 32 {
      some_columns = columns[x..x + 32]
      edit cells = out[2 * x..2 * x + 64]
      for k in 0..32 {
        cells.store_le16(2 * k, if some_columns[k] & bit == 0 { first } else { second })
      }
    }

    return
  }

  for x in 0..count by block_size {
    var colors = [u8(0); 64]
    for plane in reverse 0..stitches.color_bits {
      columns = load(stitches.columns(plane, strip), x)
      for k in 0..64 {
        colors[k] = (colors[k] +% colors[k]) | u8(columns[k] & bit != 0)
      }
    }

    for k in 0..min(count - x, block_size) { out.store_le16(2 * (x + k), cell(chart, colors[k])) }
  }
}

// Returns a space and a color's symbol.
inline fn cell(chart: Record, color: u8) -> u16 {
  (u16(chart.palette.get(color) else fail Unreadable.damaged) << 8) | u16(' ')
}

// Each `put` writes at `at`, and returns where its text ends.

inline fn put_rows(edit out: [u8], first: Int, last: Int, motif_width: Int) -> Int {
  var at = put_text(edit out, 0, "  row")
  if first != last {
    at = put_number(edit out, put_text(edit out, at, "s "), first)
    at = put_text(edit out, at, "-")
  } else {
    at = put_text(edit out, at, " ")
  }

  at = put_text(edit out, put_number(edit out, at, last), ", stitch")
  if motif_width > 1 { put_text(edit out, at, "es ") } else { put_text(edit out, at, " ") }
}

inline fn put_line(edit out: [u8], at: Int, line: [u8], start: Int, count: Int) -> Int {
  put_ending(edit out, put(edit out, at, line, start, 2 * count + 1), line)
}

inline fn put_framed_line(
  edit out: [u8],
  at: Int,
  line: [u8],
  start: Int,
  before: Int,
  inside: Int,
  after: Int,
) -> Int {
  var end = put_text(edit out, put(edit out, at, line, start, 2 * before), "│")
  end = put_text(edit out, put(edit out, end, line, start + 2 * before + 1, 2 * inside - 1), "│")
  put_ending(edit out, put(edit out, end, line, start + 2 * (before + inside) + 1, 2 * after), line)
}

inline fn put_ending(edit out: [u8], at: Int, line: [u8]) -> Int {
  out[at..at + ending_size].copy_from(line[..ending_size])
  at + line[ending_size - 1]
}

inline fn put_rule(edit out: [u8], at: Int, before: Int, rule: Padded) -> Int {
  for blank in 0..2 * before by 32 { out[at + blank..at + blank + 32].fill(' ') }
  put(edit out, at + 2 * before, rule.bytes, 0, rule.size)
}

inline fn put(edit out: [u8], at: Int, text: [u8], from: Int, size: Int) -> Int {
  out[at..at + 32].copy_from(text[from..from + 32])
  for done in 32..size by 32 {
    out[at + done..at + done + 32].copy_from(text[from + done..from + done + 32])
  }

  at + size
}

inline fn put_text(edit out: [u8], at: Int, text: Str) -> Int {
  out[at..at + text.size].copy_from(text)
  at + text.size
}

// The digits of each number, with how many there are in the top byte.
const small_numbers: List<u32> = List.filled_by(1000, number => {
  digits = "{number}"
  u32(digits.bytes.load_le64_padded()) | (u32(digits.size) << 24)
})

inline fn put_number(edit out: [u8], at: Int, number: Int) -> Int {
  digits = small_numbers.get(number) else return put_large_number(edit out, at, number)
  out.store_le32(at, digits)
  at + Int(digits >> 24)
}

fn put_large_number(edit out: [u8], at: Int, number: Int) -> Int {
  hint.no_inline()
  end = at + u64(number).ilog10() + 1
  var rest = number
  for place in reverse at..end {
    out[place] = '0' + u8(rest % 10)
    rest /= 10
  }

  end
}
