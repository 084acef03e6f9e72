// Writes what report.stet does, but quickly, for charts whose symbols are ASCII.
//
// Each row that's needed is written out once, and a picture is pieced together from those. A piece
// is copied as whole vectors, and the next overwrites what went too far.
import ./blocks { block_size, load }
import ./charts { Chart, Knitting }
import ./loose { OffCount }
import ./matcher { Find }
import ./motif { Mirror, Point }
import ./records { Record }
import ./report
import ./sections { Unreadable }
import ./strips { Strips, strip_height }

// How far a copy may read or write past the end of its text.
const spare = 4 * block_size

// With room for this many more lines than two pictures have, few rows are written out twice.
const spare_lines = 32

// Text in a buffer that's used again and again, so that it needn't be cleared.
pub type Canvas { bytes: List<u8> = [], size: Size = 0 }

pub fn Canvas.new() -> Canvas { Canvas {} }
pub fn Canvas.text(self) -> [u8] { @bytes[..@size] }
pub fn Canvas.clear(edit self) { @size = 0 }

pub inline fn Canvas.make_room(edit self, size: Int) {
  if @size + size + spare > @bytes.size { @bytes.grow_to(@size + size + spare, 0) }
}

pub fn Canvas.add(edit self, text: [u8]) {
  @make_room(text.size)
  @bytes[@size..@size + text.size].copy_from(text)
  @size += text.size
}

pub simd fn Canvas.add_heading(edit self, chart: Record, find_count: Size, least_off: OffCount) {
  if least_off > 0 or find_count >= 1000 or not is_safe(chart.title) {
    @add(report.heading(chart, find_count, least_off))
    return
  }

  @add(chart.title)
  var at = put_text(edit @bytes, @size, ": ")
  at = put_number(edit @bytes, at, find_count)
  at = put_text(edit @bytes, at, " finds") - Int(find_count == 1)
  @size = put_text(edit @bytes, at, "\n")
}

inline fn is_safe(title: [u8]) -> Bool {
  if title.count(byte => byte < ' ' or byte > '~') == 0 { return true }
  for character in (title.utf8() else return false).chars {
    if character.is_unsafe_to_print() { return false }
  }

  true
}

// Text with spare bytes after it.
data Padded { bytes: List<u8>, size: Size }

fn padded(text: Str) -> Padded {
  Padded { bytes: concat([text, List.filled(spare, u8(0))]), size: text.size }
}

// What's the same in every find of a motif.
pub type Style {
  pub readonly motif: Chart,
  margin: Size,
  mirrors: List<MirrorStyle>,
  top_rule: Padded,  // With the indent of the next line.
  bottom_rule: Padded,
}

data MirrorStyle {
  words: Padded,         // Such as ", mirrored, with . # knitted as".
  anchors: List<Point>,  // A stitch of each of the motif's colors.
}

pub fn Style.new(motif: Chart, margin: Size) -> Style {
  mirrors = Mirror.all.map(mirror => MirrorStyle {
    words: padded(report.mirror_words(motif.palette, mirror)),
    anchors: report.anchors(motif, mirror),
  })

  rule = "─".repeat(2 * motif.grid.width - 1)
  Style {
    motif,
    margin,
    mirrors,
    top_rule: padded("┌{rule}┐\n  "),
    bottom_rule: padded("└{rule}┘\n  "),
  }
}

// Returns how many bytes a find in this chart may take, if its symbols are ASCII.
pub inline fn Style.find_size(self, chart: Strips) -> Size {
  (rows, columns) = @window(chart)
  digits = u64(max(chart.width, chart.height)).ilog10() + 1
  words = "  rows -, stitches - across the side edge\n\n".size + 4 * digits
  colors = @mirrors[Int(Mirror.both)].words.size + 2 * @motif.palette.size
  frame = 2 * (@top_rule.size + 2 * min(@margin, columns)) + 4 * @motif.grid.height
  words + colors + frame + rows * (2 * columns + "    \n".size + digits)
}

// Returns the most rows and columns that a picture has.
inline fn Style.window(self, chart: Strips) -> (Size, Size) {
  (
    min(@motif.grid.height + 2 * @margin, chart.height),
    min(@motif.grid.width + 2 * @margin, chart.width),
  )
}

// Working space, for one chart after another.
pub type Painter {
  lines: List<u8> = [],  // For each of some rows, a space and a symbol for each stitch.
}

pub fn Painter.new() -> Painter { Painter {} }

// Adds each find's description and picture, and a blank line. The finds are in reading order.
pub fn Painter.paint(edit self, style: Style, chart: Record, finds: [Find], edit canvas: Canvas) {
  if chart.stitches.color_bits < 8 and chart.palette.all(symbol => '!' <= symbol <= '~') {
    @paint_ascii(style, chart, finds, edit canvas)
    return
  }

  drawable = report.Drawable.of(chart)
  var text = ""
  for find in report.describe(drawable, style.motif, finds) {
    text.clear()
    report.show(edit text, drawable, report.Shape.of(style.motif), find, style.margin)
    canvas.add(text)
  }
}

simd fn Painter.paint_ascii(
  edit self,
  style: Style,
  chart: Record,
  finds: [Find],
  edit canvas: Canvas,
) {
  (width, height) = (chart.stitches.width, chart.stitches.height)
  motif_height = style.motif.grid.height

  // A round chart's lines go on with their first stitches again.
  (rows, columns) = style.window(chart.stitches)
  again = if chart.knitting is :round { columns } else { 0 }
  line_size = 2 * (width + again) + 1
  line_count = min(2 * rows + spare_lines, height)
  @lines.grow_to(line_count * line_size + spare, 0)
  canvas.make_room(finds.size * style.find_size(chart.stitches))

  // The lines have the rows from `held` up to `next`.
  var held = 0, next = 0, from = 0
  while from < finds.size {
    y = finds[from].y
    (first, end) = (max(y - style.margin, 0), min(y + motif_height + style.margin, height))
    if first >= next or end > held + line_count { (held, next) = (first, first) }
    for row in next..end {
      write_line(edit @lines[(row - held) * line_size..], chart, row, again)
    }

    next = end

    band = Band {
      lines: @lines[(first - held) * line_size..],
      line_size,
      top_number: height - first,
      above: y - first,
      below: end - y - motif_height,
      width,
      knitting: chart.knitting,
    }

    is_small = height < 1000 and style.margin <= 8
    from += if is_small and columns < 16 {
      canvas.add_finds<32>(style, band, finds[from..])
    } else if is_small and columns < 32 {
      canvas.add_finds<64>(style, band, finds[from..])
    } else {
      canvas.add_finds<0>(style, band, finds[from..])
    }
  }
}

// The rows that are shown around the finds in one row of a chart.
data Band {
  lines: [u8],
  line_size: Size,
  top_number: Size,  // The first line's row, as it's numbered in the picture.
  above: Size,       // How many lines there are above the frame.
  below: Size,
  width: Size,
  knitting: Knitting,
}

// Adds the finds that are in the first one's row, and returns how many there are. Unless it's 0,
// `n` bytes hold all the stitches of a picture's line.
simd fn Canvas.add_finds<n>(edit self, style: Style, band: Band, finds: [Find]) -> Size {
  (motif_width, motif_height) = (style.motif.grid.width, style.motif.grid.height)
  edit out = @bytes[..]
  var at = @size, count = 0
  var rows_words = [u8(0); 128]
  top_number = band.top_number - band.above
  rows_size = put_rows(edit rows_words, top_number - motif_height + 1, top_number, motif_width)
  for find in finds {
    if find.y != finds[0].y { break }
    count += 1
    at = put(edit out, at, rows_words, 0, rows_size)

    last = band.width - find.x - motif_width + 1
    at = put_number(edit out, at, if last < 1 { last + band.width } else { last })
    if motif_width > 1 {
      at = put_number(edit out, put_text(edit out, at, "-"), band.width - find.x)
    }

    if last < 1 { at = put_text(edit out, at, " across the side edge") }

    mirror = style.mirrors[Int(find.mirror)]
    at = put(edit out, at, mirror.words.bytes, 0, mirror.words.size)
    for anchor in mirror.anchors {
      stitch = (band.above + anchor.y) * band.line_size + 2 * (find.x + anchor.x)
      out.store_le16(at, band.lines.load_le16(stitch))
      at += 2
    }

    at = put_text(edit out, at, "\n  ")
    at += if n == 0 {
      put_picture(edit out[at..], style, band, find.x)
    } else {
      put_small_picture<n>(edit out[at..], style, band, find.x)
    }
  }

  @size = at
  count
}

// Writes a picture and a blank line, and returns their size. Each line ends with the next one's
// indent, and the first has its own already.
inline fn put_picture(edit out: [u8], style: Style, band: Band, x: Int) -> Int {
  (width, height) = (style.motif.grid.width, style.motif.grid.height)
  (before, after) = report.margins(band.knitting, band.width, x, width, style.margin)
  start = 2 * (if x < before { x - before + band.width } else { x - before })
  var at = 0
  for row in 0..band.above + height + band.below {
    line = band.lines[row * band.line_size + start..]
    if row == band.above { at = put_rule(edit out, at, before, style.top_rule) }
    if band.above <= row < band.above + height {
      at = put_text(edit out, put(edit out, at, line, 0, 2 * before), "│")
      at = put_text(edit out, put(edit out, at, line, 2 * before + 1, 2 * width - 1), "│")
      at = put(edit out, at, line, 2 * (before + width) + 1, 2 * after)
    } else {
      at = put(edit out, at, line, 0, 2 * (before + width + after) + 1)
    }

    at = put_number(edit out, put_text(edit out, at, " "), band.top_number - row)
    at = put_text(edit out, at, "\n  ")
    if row == band.above + height - 1 { at = put_rule(edit out, at, before, style.bottom_rule) }
  }

  put_text(edit out, at - 2, "\n")
}

inline fn put_rule(edit out: [u8], at: Int, before: Int, rule: Padded) -> Int {
  out[at..at + 2 * before].fill(' ')
  put(edit out, at + 2 * before, rule.bytes, 0, rule.size)
}

// Sizes in bytes, of a small picture's margin and of what's in its frame.
type SideSize = Int where 0 <= it <= 16
type InsideSize = Int where 0 < it < 64

// What ends the line of each row, with its size in the top byte.
const endings: List<u64> = List.filled_by(1000, number => {
  ending = " {number}\n  "
  ending.bytes.load_le64_padded() | (u64(ending.size) << 56)
})

const bar = u32("│".bytes.load_le64_padded())

// Does as `put_picture` does, for rows that are numbered below 1,000 and margins of up to 8. Here
// every copy has a fixed size, and one check of the bounds covers a whole line.
inline fn put_small_picture<n>(edit out: [u8], style: Style, band: Band, x: Int) -> Int {
  (width, height) = (style.motif.grid.width, style.motif.grid.height)
  (before, after) = report.margins(band.knitting, band.width, x, width, style.margin)
  (left, inside, right) = (SideSize(2 * before), InsideSize(2 * width - 1), SideSize(2 * after))
  (lines, line_size) = (band.lines, band.line_size)
  var from = 2 * (if x < before { x - before + band.width } else { x - before })
  var at = 0, number = band.top_number
  for _ in 0..band.above {
    at += put_open_line<n>(
      edit out[at..at + 128],
      lines[from..from + 128],
      left + inside + right + 2,
      endings[number],
    )
    (from, number) = (from + line_size, number - 1)
  }

  at += put_small_rule<n>(edit out[at..at + 224], left, style.top_rule)
  for _ in 0..height {
    (line, ending) = (lines[from..from + 128], endings[number])
    edit text = out[at..at + 128]
    text[..16].copy_from(line[..16])
    text.store_le32(left, bar)
    text[left + 3..left + 3 + n].copy_from(line[left + 1..left + 1 + n])
    text.store_le32(left + inside + 3, bar)
    text[left + inside + 6..left + inside + 22].copy_from(
      line[left + inside + 2..left + inside + 18]
    )
    text.store_le64(left + inside + right + 6, ending)
    at += left + inside + right + 6 + Int(ending >> 56)
    (from, number) = (from + line_size, number - 1)
  }

  at += put_small_rule<n>(edit out[at..at + 224], left, style.bottom_rule)
  for _ in 0..band.below {
    at += put_open_line<n>(
      edit out[at..at + 128],
      lines[from..from + 128],
      left + inside + right + 2,
      endings[number],
    )
    (from, number) = (from + line_size, number - 1)
  }

  put_text(edit out, at - 2, "\n")
}

inline fn put_open_line<n>(edit out: [u8], line: [u8], size: Int, ending: u64) -> Int {
  out[..n].copy_from(line[..n])
  out.store_le64(size, ending)
  size + Int(ending >> 56)
}

inline fn put_small_rule<n>(edit out: [u8], indent: SideSize, rule: Padded) -> Int {
  out[..16].fill(' ')
  text = rule.bytes[..3 * n]
  out[indent..indent + n].copy_from(text[..n])
  if rule.size > n { out[indent + n..indent + 3 * n].copy_from(text[n..]) }
  indent + rule.size
}

// Writes a row's line, with its first `again` stitches once more at the end.
inline fn write_line(edit line: [u8], chart: Record, y: Int, again: Int) {
  width = chart.stitches.width
  write_stitches(edit line, chart, y, width)
  write_stitches(edit line[2 * width..], chart, y, again)
  line[2 * (width + again)] = ' '
}

inline fn write_stitches(edit out: [u8], chart: Record, y: Int, count: Int) {
  (stitches, strip, bit) = (chart.stitches, y / strip_height, u8(1) << (y % strip_height))
  if stitches.layout is :yarns {
    (first, second) =
      (cell(chart, stitches.yarn_from(0, y)[0]), cell(chart, stitches.yarn_from(1, y)[0]))
    columns = stitches.columns(0, strip)
    for x in 0..count by 32 {
      some_columns = columns[x..x + 32]
      edit cells = out[2 * x..2 * x + 64]
      for k in 0..32 {
        cells.store_le16(2 * k, if some_columns[k] & bit == 0 { first } else { second })
      }
    }

    return
  }

  for x in 0..count by block_size {
    var colors = [u8(0); 64]
    for plane in reverse 0..stitches.color_bits {
      columns = load(stitches.columns(plane, strip), x)
      for k in 0..64 {
        colors[k] = (colors[k] +% colors[k]) | u8(columns[k] & bit != 0)
      }
    }

    for k in 0..min(count - x, block_size) { out.store_le16(2 * (x + k), cell(chart, colors[k])) }
  }
}

// Returns a space and a color's symbol.
inline fn cell(chart: Record, color: u8) -> u16 {
  (u16(chart.palette.get(color) else fail Unreadable.damaged) << 8) | u16(' ')
}

// Each `put` writes at `at`, and returns where its text ends.

inline fn put_rows(edit out: [u8], first: Int, last: Int, motif_width: Int) -> Int {
  var at = put_text(edit out, 0, "  row")
  if first != last {
    at = put_number(edit out, put_text(edit out, at, "s "), first)
    at = put_text(edit out, at, "-")
  } else {
    at = put_text(edit out, at, " ")
  }

  at = put_text(edit out, put_number(edit out, at, last), ", stitch")
  if motif_width > 1 { put_text(edit out, at, "es ") } else { put_text(edit out, at, " ") }
}

inline fn put(edit out: [u8], at: Int, text: [u8], from: Int, size: Int) -> Int {
  if size <= 32 {
    out[at..at + 32].copy_from(text[from..from + 32])
  } else if size <= 64 {
    out[at..at + 64].copy_from(text[from..from + 64])
  } else {
    out[at..at + size].copy_from(text[from..from + size])
  }

  at + size
}

inline fn put_text(edit out: [u8], at: Int, text: Str) -> Int {
  out[at..at + text.size].copy_from(text)
  at + text.size
}

// The digits of each number, with how many there are in the top byte.
const small_numbers: List<u32> = List.filled_by(1000, number => {
  digits = "{number}"
  u32(digits.bytes.load_le64_padded()) | (u32(digits.size) << 24)
})

inline fn put_number(edit out: [u8], at: Int, number: Int) -> Int {
  digits = small_numbers.get(number) else return put_large_number(edit out, at, number)
  out.store_le32(at, digits)
  at + Int(digits >> 24)
}

fn put_large_number(edit out: [u8], at: Int, number: Int) -> Int {
  end = at + u64(number).ilog10() + 1
  var rest = number
  for place in reverse at..end {
    out[place] = '0' + u8(rest % 10)
    rest /= 10
  }

  end
}
