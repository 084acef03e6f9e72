// Lists a hit's finds again, to show them. This is all of painting that depends on the kind of
// motif.
//
// A chart's finds are numbered from 0 in reading order, and `from` and `to` are such numbers.
import ./charts { Chart }
import ./loose { Loose }
import ./matcher { Find, Matcher, Sought, StripSet }
import ./near
import ./painter { Canvas, Painter, Style }
import ./records { Record }
import ./report { Description, Drawable, Shape }
import ./search { Hit, RowEnds }
import ./sections { Unreadable }
import ./strips { Strips }

pub trait Finder: Copy + Owned {
  // How its search says where a hit's finds are.
  type Rows: Copy + Owned

  shape(self) -> Shape

  // Returns about how many bytes `draw` adds for each find in a chart.
  find_size(self, chart: Strips) -> Size

  // Returns the number at which the row of find `number` ends, or `limit` if that's less.
  row_end(edit self, chart: Record, hit: Hit<Self.Rows>, number: Size, limit: Size) -> Size

  // There has to be at least one find in the range.
  describe(
    edit self,
    chart: Drawable,
    hit: Hit<Self.Rows>,
    from: Size,
    to: Size,
  ) -> List<Description> fails Unreadable

  // Adds each find's words and picture.
  draw(edit self, chart: Record, hit: Hit<Self.Rows>, from: Size, to: Size, edit canvas: Canvas)
    fails Unreadable
}

pub type ExactFinder {
  style: Style,
  matcher: Matcher,

  // Working space.
  painter: Painter,
  finds: List<Find>,
}

pub fn ExactFinder.new(motif: Chart, sought: Sought, margin: Size) -> ExactFinder {
  style = Style.new(motif, margin)
  ExactFinder { style, matcher: Matcher.new(sought), painter: Painter.new(), finds: [] }
}

pub ExactFinder is Finder {
  Rows = StripSet

  fn shape(self) -> Shape { Shape.of(@style.motif) }

  fn find_size(self, chart: Strips) -> Size { @style.find_size(chart) }

  fn row_end(edit self, chart: Record, hit: Hit<StripSet>, number: Size, limit: Size) -> Size {
    @matcher.list(chart.stitches, chart.knitting, hit.rows, number, limit, edit @finds)
    number + @finds.count(find => find.y == @finds[0].y)
  }

  fn describe(
    edit self,
    chart: Drawable,
    hit: Hit<StripSet>,
    from: Size,
    to: Size,
  ) -> List<Description> {
    @matcher.list(chart.stitches, chart.knitting, hit.rows, from, to, edit @finds)
    report.describe(chart, @style.motif, @finds)
  }

  fn draw(edit self, chart: Record, hit: Hit<StripSet>, from: Size, to: Size, edit canvas: Canvas) {
    @matcher.list(chart.stitches, chart.knitting, hit.rows, from, to, edit @finds)
    @painter.paint(@style, chart, @finds, edit canvas)
  }
}

pub type NearFinder { matcher: near.Matcher, margin: Size }

pub fn NearFinder.new(motif: Loose, margin: Size) -> NearFinder {
  NearFinder { matcher: near.Matcher.new(motif), margin }
}

pub NearFinder is Finder {
  Rows = RowEnds

  fn shape(self) -> Shape { Shape.of_loose(@matcher.motif) }

  fn find_size(self, chart: Strips) -> Size { report.near_size(chart, @matcher.motif, @margin) }

  fn row_end(edit self, _chart: Record, hit: Hit<RowEnds>, number: Size, limit: Size) -> Size {
    min(hit.rows[row_of(hit.rows, number)], limit)
  }

  // Only the rows of these finds are unpacked and searched again, since a large chart may be cut
  // into thousands of pieces.
  fn describe(
    edit self,
    chart: Drawable,
    hit: Hit<RowEnds>,
    from: Size,
    to: Size,
  ) -> List<Description> {
    (top, bottom) = (row_of(hit.rows, from), row_of(hit.rows, to - 1))
    sheet = near.unpack_rows(@matcher.motif, chart, top, bottom)
    var described = List<Description>(), in_row = List<near.Find>()
    for y in top..=bottom {
      (next, end) = (from + described.size, min(hit.rows[y], to))
      if next == end { continue }

      @matcher.list_row(sheet, y - top, edit in_row)
      row_start = hit.rows[y] - in_row.size
      for find in in_row[next - row_start..end - row_start] {
        details = @matcher.details(sheet, find)
        described.push(Description.of_near(find, details, sheet_top: top))
      }
    }

    described
  }

  fn draw(edit self, chart: Record, hit: Hit<RowEnds>, from: Size, to: Size, edit canvas: Canvas) {
    drawable = Drawable.of(chart)
    var text = ""
    for find in @describe(drawable, hit, from, to) {
      report.show(edit text, drawable, @shape(), find, @margin)
    }

    canvas.add(text)
  }
}

// Returns the row that has the top of a find.
fn row_of(ends: RowEnds, number: Size) -> Size { ends.partition_point(end => end <= number) }
