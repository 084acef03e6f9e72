// Prints a search's answer. Nothing is printed until every chart has been read and counted.
//
// Pictures may come to far more than fits in memory, so the search keeps only its hits. Those are
// cut into pieces (pieces.stet), which are shared among the cores (workers.stet), painted
// (easel.stet) and printed in order.
import io
import ./charts { Chart }
import ./easel { Easel, Pictures }
import ./finders { ExactFinder, Finder, NearFinder }
import ./index { Index }
import ./loose { Loose }
import ./matcher { Sought, StripSet }
import ./painter { Canvas }
import ./pieces { SizedHit }
import ./records { Record }
import ./search { Hit, RowEnds }
import ./workers { Sizes }

pub data Totals { chart_count: Size = 0, find_count: Size = 0 }

fn Totals.add(edit self, other: Totals) {
  @chart_count += other.chart_count
  @find_count += other.find_count
}

fn summary(index: Index, totals: Totals) -> Text {
  finds = totals.find_count.with_noun("find", "finds")
  searched = index.chart_count.with_noun("chart", "charts")
  "{finds} in {totals.chart_count.with_commas()} of {searched}.\n"
}

// What to look for. Only an exact motif can be looked up in the index's lists.
pub type Wanted = exact(Chart) | loose(Loose)

pub type Form =
  | list                // A line for each chart that has the motif.
  | pictures(Pictures)  // That, and its finds in their surroundings.

pub fn print(index: Index, wanted: Wanted, form: Form, sizes: Sizes = Sizes {}) -> Totals {
  // A chart is only ever opened from bytes that match their checksum.
  claim never uses records.open except [search.open_record]

  // Nothing is printed until the search has read all its charts.
  claim never uses Stdout except [io.with_stdout]
  claim before io.with_stdout(_) {
    if wanted is :exact(_) { search.search returned _ } else { search.search_near returned _ }
  }

  match form {
    :list => list(index, wanted)
    :pictures(pictures) => show(index, wanted, pictures, sizes)
  }
}

data Headings { canvas: Canvas, totals: Totals }

fn Headings.add<Rows>(edit self, chart: Record, take hit: Hit<Rows>) {
  @canvas.add_heading(chart, hit.find_count, hit.least_off)
  @totals.add(Totals { chart_count: 1, find_count: hit.find_count })
}

fn list(index: Index, wanted: Wanted) -> Totals {
  empty = Headings { canvas: Canvas.new(), totals: Totals {} }
  parts = match wanted {
    :exact(motif) => search.search(index, Sought.new(motif.grid), empty, Headings.add)
    :loose(motif) => search.search_near(index, motif, empty, Headings.add)
  }

  var totals = Totals {}
  io.with_stdout(add => {
    for part in parts {
      add(part.canvas.text())
      totals.add(part.totals)
    }

    add(summary(index, totals))
  })

  totals
}

fn show(index: Index, wanted: Wanted, pictures: Pictures, sizes: Sizes) -> Totals {
  match wanted {
    :exact(motif) => {
      sought = Sought.new(motif.grid)
      easel = Easel.new(ExactFinder.new(motif, sought, pictures.margin), pictures)
      empty = List<SizedHit<StripSet>>()
      parts = search.search(index, sought, empty, (edit part, chart, take hit) => {
        part.push(easel.sized(chart, hit))
      })

      show_hits(index, parts, easel, sizes)
    }
    :loose(motif) => {
      easel = Easel.new(NearFinder.new(motif, pictures.margin), pictures)
      empty = List<SizedHit<RowEnds>>()
      parts = search.search_near(index, motif, empty, (edit part, chart, take hit) => {
        part.push(easel.sized(chart, hit))
      })

      show_hits(index, parts, easel, sizes)
    }
  }
}

fn show_hits<F: Finder>(
  index: Index,
  parts: [List<SizedHit<F.Rows>>],
  easel: Easel<F>,
  sizes: Sizes,
) -> Totals {
  workers.print_pieces(index, parts, easel, sizes)
  totals = Totals {
    chart_count: parts.sum(part => part.size),
    find_count: parts.sum(part => part.sum(sized => sized.hit.find_count)),
  }

  io.with_stdout(add => add(summary(index, totals)))
  totals
}
