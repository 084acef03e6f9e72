import printf
import random
import ./blocks
import ./charts { Knitting }
import ./matcher { Matcher, Sought, every_strip }
import ./repeats
import ./samples { any_chart, chart_of, charted, random_grid, random_piece, stored }

fn finds_in(chart: Record, motif: Chart) -> List<Find> {
  var matcher = Matcher.new(Sought.new(motif.grid)), finds = List<Find>()
  matcher.list(chart.stitches, chart.knitting, every_strip, 0, Size.largest(), edit finds)
  finds
}

fn Painter.agrees_with_report(edit self, chart: Record, motif: Chart, margin: Size, finds: [Find]) {
  var canvas = Canvas.new(), expected = ""
  style = Style.new(motif, margin)
  @paint(style, chart, finds, edit canvas)
  drawable = report.Drawable.of(chart)
  for find in report.describe(drawable, motif, finds) {
    report.show(edit expected, drawable, report.Shape.of(motif), find, margin)
  }

  expect canvas.text().utf8() == expected
  if chart.palette.is_ascii() {
    expect expected.size <= finds.size * style.find_size(chart.stitches)
  }
}

test "a painter writes what the plain report does, for chart after chart" (seed: u64) {
  var rng = random.new(seed), painter = Painter.new()
  for _ in 0..2 {
    symbols = [".#ox+!~*", "ä#🟥x+!~*"][rng.below(4) / 3]
    chart = charted(any_chart(edit rng), Knitting.all[rng.below(2)], symbols)
    motif = charted(random_piece(edit rng, chart.grid, [2, 5, 40][rng.below(3)]), :flat, "a■cdefgh")
    record = stored(chart).open()
    var finds = finds_in(record, motif)
    odds = finds.size / 8 + 1
    finds.retain(_ => rng.below(odds) == 0)
    painter.agrees_with_report(
      record,
      motif,
      [0, 1, 2, 2, 3, 8, 9, 20, 1 << 56][rng.below(9)],
      finds,
    )
  }
}

test "rows and stitches may be numbered past a thousand" {
  var rng = random.new(1), painter = Painter.new()
  (width, height) = each((1010, 2), (2, 1010))
  record = stored(charted(random_grid(edit rng, width, height, 2), :round, ".#")).open()
  motif = chart_of("ab aa")
  finds = finds_in(record, motif)
  painter.agrees_with_report(record, motif, 2, finds.first_items(12) + finds.last_items(12))
}

test "a heading is the plain report's" {
  name = each("", "Cuff ~", "Tähti", "A\u{1b}[2J", "A\u{7f}", "Long ".repeat(40))
  (find_count, least_off) = (each(1, 2, 10, 999, 1000, 1_234_567), each(0, 1, 9))
  record = stored(Chart { ..chart_of("#"), name }).open()
  var canvas = Canvas.new()
  canvas.add_heading(record, find_count, least_off)
  expect canvas.text().utf8() == report.heading(record, find_count, least_off)
}

test "a title is printed as it is only if the plain report would leave it alone" {
  for first in [0, 0x600, 0x2000, 0xfe00, 0x10_fe00] {
    for code in first..first + 512 {
      title = "a{try Char.of(u32(code))}"
      expect is_safe(title) == (printf.replace_control_chars(title) == title)
    }
  }
}

// A checksum only catches accidents. These two tests change a record as a faulty writer might.
test "no flipped bit in a small record crashes the painter, or prints what isn't safe" {
  set_time_limit(120s)
  whole = stored(charts.parse(each("round: A\nabab\nbbcb\naaaa", "flat: B\nabca\nbbab"))[0]).bytes
  for at in 0..whole.size - block_size {
    for bit in 0..8 {
      var bytes = copy whole, canvas = Canvas.new(), painter = Painter.new()
      bytes[at] ^= u8(1) << bit
      record = records.open(bytes) else continue
      for motif in charts.parse("ab\nbb\nflat:\naa\nbb") {
        {
          canvas.add_heading(record, 1, 0)
          painter.paint(Style.new(motif, 2), record, finds_in(record, motif), edit canvas)
        } catch Unreadable(_) {}
      }

      expect (try canvas.text().utf8()).chars.all(c => c == '\n' or not c.is_unsafe_to_print())
    }
  }
}

test "a generated record with a flipped bit lists what it counts, and is drawn or refused" (
  seed: u64,
) {
  var rng = random.new(seed)
  chart =
    charted(any_chart(edit rng), Knitting.all[rng.below(2)], [".#ox+", "ä#🟥x+"][rng.below(2)])
  motif = charted(random_piece(edit rng, chart.grid, 3), :flat, "abcdefgh")
  whole = stored(chart).bytes
  var matcher = Matcher.new(Sought.new(motif.grid)), painter = Painter.new(), finds = List<Find>()
  for _ in 0..20 {
    // Half of the changes are to the header or the first yarns.
    var bytes = copy whole
    size = whole.size - blocks.block_size
    bytes[rng.below([min(size, 32), size][rng.below(2)])] ^= u8(1) << rng.below(8)
    record = records.open(bytes) else continue

    tally = matcher.count(record.stitches, record.knitting, every_strip)
    matcher.list(record.stitches, record.knitting, tally.strips, 0, tally.count + 1, edit finds)
    expect finds.size == tally.count

    var canvas = Canvas.new()
    {
      canvas.add_heading(record, tally.count, 0)
      painter.paint(Style.new(motif, 2), record, finds.first_items(5), edit canvas)
      expect canvas.text().utf8() is not none

      var text = ""
      drawable = report.Drawable.of(record)
      described = report.describe(drawable, motif, finds.first_items(5))
      repeats.show(edit text, drawable, report.Shape.of(motif), described, 2)
    } catch why {
      expect why is :damaged
    }
  }
}
