// Finds a motif in an index. The index only proposes places: each is then checked in its chart.
import parallel
import ./grid { Grid }
import ./index { Index, IndexedChart, Listing }
import ./motif { Mirror, Point, View }
import ./packed { Run, first_bits, run_size }
import ./squares

// Enough to keep every core busy, without holding all the finds of a common motif at once.
const charts_per_batch = 128

// A place where the motif is knitted. (x, y) is its top left corner in the chart.
pub data Find { x: Size, y: Size, mirror: Mirror }

// Calls `visit` for each chart that has the motif, with its finds in reading order. All that's
// needed from the index is read before the first call, so a damaged one gives no partial answer.
pub fn search<E>(index: Index, sought: Grid, visit: fn(IndexedChart, [Find]) fails E) {
  query = Query.new(index, sought)
  for start in 0..index.charts.size by charts_per_batch {
    batch = index.charts[start..min(start + charts_per_batch, index.charts.size)]
    results =
      parallel.filled_by(batch.size, i => query.finds_in(batch[i], index.first_stitches[start + i]))
    for i, finds in results {
      if not finds.is_empty() { visit(batch[i], finds) }
    }
  }
}

// A motif, and where to look for each of its views.
type Query { sought: Grid, plans: List<Plan> }
  claim every plan in @plans {
    plan.view.grid.width == @sought.width and plan.view.grid.height == @sought.height
  }

fn Query.new(index: Index, sought: Grid) -> Query {
  var plans = List<Plan>()
  for view in motif.views(sought) {
    plans.push(Plan { view, places: places_to_try(index, view) })
  }

  Query { sought, plans }
}

fn Query.finds_in(self, chart: IndexedChart, first_stitch: Size) -> List<Find> {
  claim all_fit(result, chart, @sought)

  var finds = List<Find>()
  for plan in @plans {
    match plan.places {
      :nowhere => {}
      :everywhere => scan(chart, plan.view, edit finds)
      :around(lead) => follow(lead, chart, first_stitch, plan.view, edit finds)
    }
  }

  finds.sort_by_int(find => find.y * chart.stitches.width + find.x)
  finds
}

// Whether each find of this motif stays between the top and the bottom, covers no stitch twice, and
// crosses the side edge only if the chart is round.
spec fn all_fit(finds: [Find], chart: IndexedChart, sought: Grid) -> Bool {
  every find in finds {
    find.y + sought.height <= chart.stitches.height
      and find.x < chart.stitches.width
      and sought.width <= chart.stitches.width
      and (find.x + sought.width <= chart.stitches.width or chart.knitting is :round)
  }
}

data Plan { view: View, places: Places }
type Places = nowhere | everywhere | around(Lead)

// One of a view's squares, and everywhere that its key occurs.
data Lead { corner: Point, squares: List<Size> }

fn places_to_try(index: Index, view: View) -> Places {
  if view.grid.width < squares.side or view.grid.height < squares.side { return :everywhere }
  (corner, listing) = rarest_square(index, view.grid) else return :nowhere
  :around(Lead { corner, squares: index.squares(listing) })
}

// Returns none if one of the grid's squares is in no chart at all.
fn rarest_square(index: Index, grid: Grid) -> (Point, Listing)? {
  var rarest: (Point, Listing)? = none
  var seen = Set<squares.Key>()
  for y in 0..=grid.height - squares.side {
    for x in 0..=grid.width - squares.side {
      key = squares.key_at(grid, x, y)
      if not seen.add(key) { continue }
      listing = try index.look_up(key)
      if rarest is some((_, best)) and best.square_count <= listing.square_count { continue }
      rarest = (Point { x, y }, listing)
    }
  }

  rarest
}

// Tries every place in a chart.
fn scan(chart: IndexedChart, view: View, edit finds: List<Find>) {
  claim if all_fit(old finds, chart, view.grid) { all_fit(finds, chart, view.grid) }

  for y in 0..chart.stitches.height {
    for x in 0..chart.stitches.width by run_size {
      check(chart, view, Candidates { x, y, run: first_bits(run_size) }, edit finds)
    }
  }
}

// Tries the places in a chart that would put the lead's corner on one of its squares.
fn follow(lead: Lead, chart: IndexedChart, first_stitch: Int, view: View, edit finds: List<Find>) {
  claim if all_fit(old finds, chart, view.grid) { all_fit(finds, chart, view.grid) }

  width = chart.stitches.width
  stitch_count = chart.stitches.stitch_count()

  // Neighbors are gathered into a run, so that a common square costs little more than a scan.
  var gathered = Candidates { x: 0, y: 0, run: 0 }
  for square in lead.squares[lead.squares.partition_point(each => each < first_stitch)..] {
    stitch = square - first_stitch
    if stitch >= stitch_count { break }
    y = stitch / width - lead.corner.y
    var x = stitch % width - lead.corner.x
    if x < 0 { x += width }

    if y != gathered.y or not (0 <= x - gathered.x < run_size) {
      check(chart, view, gathered, edit finds)
      gathered = Candidates { x, y, run: 0 }
    }

    gathered.run |= Run(1) << (x - gathered.x)
  }

  check(chart, view, gathered, edit finds)
}

// Bit i of the run stands for the place (x + i, y), where the view may not fit.
data Candidates { x: Int, y: Int, run: Run }

// Adds the candidates where the view both fits and matches.
fn check(chart: IndexedChart, view: View, candidates: Candidates, edit finds: List<Find>) {
  claim if all_fit(old finds, chart, view.grid) { all_fit(finds, chart, view.grid) }

  (x, y) = (candidates.x, candidates.y)
  columns = chart.knitting.start_columns(chart.stitches.width, view.grid.width)
  if not (0 <= x < columns and 0 <= y <= chart.stitches.height - view.grid.height) { return }

  fitting = first_bits(min(run_size, columns - x))
  var found = view.matches(chart.stitches, x, y, candidates.run & fitting)
  while found != 0 {
    finds.push(Find { x: x + found.trailing_zeros(), y, mirror: view.mirror })
    found &= found - 1
  }
}
