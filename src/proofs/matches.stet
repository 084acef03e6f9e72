// Why what the checks accept, in a well packed chart, is exactly the motif's places.
part of matcher

spec fn Task.search(self) -> Search {
  Search { motif: @sought.motif, chart: @chart, knitting: @knitting, strips: @strips }
}

proof fn bits_agree(view: View, chart: Strips, x: Int, y: Int, dx: Int, dy: Int, other: Point) {
  require chart.is_well_packed(), places.fits(view.grid, chart, :round, x, y)
  require 0 <= dx < view.grid.width,
    0 <= dy < view.grid.height,
    other.x < view.grid.width,
    other.y < view.grid.height
  claim (every plane in 0..chart.color_bits { agree(chart, plane, x, y, dx, dy, other) })
    == (places.under(chart, x, y, dx, dy) == places.under(chart, x, y, other.x, other.y))

  strips.same_bits_same_color(
    chart,
    chart.wrap(x + dx),
    y + dy,
    chart.wrap(x + other.x),
    y + other.y,
  )
}

// It's enough to compare each stitch with its color's anchor, and the anchors with each other.
proof fn anchors_are_enough(view: View, chart: Strips, x: Int, y: Int) {
  require chart.is_well_packed(), places.fits(view.grid, chart, :round, x, y)
  require are_apart(view, chart, x, y), are_steady(view, chart, x, y)
  claim places.is_at(view.grid, chart, x, y)

  prove every dy in 0..view.grid.height {
    every dx in 0..view.grid.width {
      every dy2 in 0..view.grid.height {
        every dx2 in 0..view.grid.width {
          (view.grid.color(dx, dy) == view.grid.color(dx2, dy2))
            == (places.under(chart, x, y, dx, dy) == places.under(chart, x, y, dx2, dy2))
        }
      }
    }
  } by {
    anchor_has_color(view, dx, dy)
    anchor_has_color(view, dx2, dy2)
    (a, b) = (anchor_of(view, dx, dy), anchor_of(view, dx2, dy2))
    bits_agree(view, chart, x, y, dx, dy, a)
    bits_agree(view, chart, x, y, dx2, dy2, b)
    bits_agree(view, chart, x, y, a.x, a.y, b)
    bits_agree(view, chart, x, y, b.x, b.y, a)
    unfold are_apart(view, chart, x, y)
  }
}

proof fn anchors_are_needed(view: View, chart: Strips, x: Int, y: Int) {
  require chart.is_well_packed(),
    places.fits(view.grid, chart, :round, x, y),
    places.is_at(view.grid, chart, x, y)
  claim are_apart(view, chart, x, y) and are_steady(view, chart, x, y)

  prove every color, at in view.anchors {
    every other in 0..color {
      not every plane in 0..chart.color_bits {
        agree(chart, plane, x, y, at.x, at.y, view.anchors[other])
      }
    }
  } by {
    bits_agree(view, chart, x, y, at.x, at.y, view.anchors[other])
  }

  prove every plane in 0..chart.color_bits {
    every dy in 0..view.grid.height {
      every dx in 0..view.grid.width { agree(chart, plane, x, y, dx, dy, anchor_of(view, dx, dy)) }
    }
  } by {
    anchor = anchor_of(view, dx, dy)
    bits_agree(view, chart, x, y, dx, dy, anchor)
  }
}

proof fn accepts_is_exact(task: Task, view: Int, x: Int, y: Int) {
  require task.chart.is_well_packed(), 0 <= view < task.sought.views.size

  spec image = task.sought.views[view]
  spec fits = places.fits(task.sought.motif, task.chart, task.knitting, x, y)
  claim task.accepts(view, x, y) == (fits and places.is_at(image.grid, task.chart, x, y))

  (chart, rules) = (task.chart, task.sought.plans[view].rules)
  if 0 <= x < task.columns and 0 <= y < task.top_count {
    if task.is_by_yarn {
      yarn_rules.linked_is_exact(rules, image.grid, chart, x, y)
    } else {
      if places.is_at(image.grid, chart, x, y) { anchors_are_needed(image, chart, x, y) }
      if task.accepts(view, x, y) { anchors_are_enough(image, chart, x, y) }
    }
  } else {
    if fits {
      yarn_rules.impossible_is_nowhere(rules, image.grid, chart, x, y)
    }
  }
}

// A mirror image pairs up exactly where its view is accepted.
proof fn image_is_accepted(task: Task, view: Int, mirror: Mirror, x: Int, y: Int) {
  require task.chart.is_well_packed(), 0 <= view < task.sought.views.size
  require mirror.gives(task.sought.views[view].grid, task.sought.motif)
  claim task.accepts(view, x, y)
    == (places.fits(task.sought.motif, task.chart, task.knitting, x, y)
      and places.pairs_up(task.sought.motif, mirror, task.chart, x, y))

  accepts_is_exact(task, view, x, y)
  places.view_stands_in(task.sought.views[view].grid, task.sought.motif, mirror, task.chart, x, y)
}

proof fn finds_are_places(task: Task, x: Int, y: Int) {
  require task.chart.is_well_packed()
  claim task.is_find(x, y) == task.search().has(x, y)

  (grid, views) = (task.sought.motif, task.sought.views)
  prove every i, view in views {
    not task.accepts(i, x, y) or places.is_place(grid, task.chart, task.knitting, x, y)
  } by {
    image_is_accepted(task, i, view.mirror, x, y)
  }
}

proof fn only_one_view(task: Task, a: Int, b: Int, x: Int, y: Int) {
  require task.chart.is_well_packed(), task.accepts(a, x, y), task.accepts(b, x, y)
  claim a == b

  // Both views are knitted there, so they differ only in their colors.
  accepts_is_exact(task, a, x, y)
  accepts_is_exact(task, b, x, y)
  places.one_view_at_a_place(task.sought.views[a], task.sought.views[b], task.chart, x, y)
}

proof fn find_is_named(task: Task, find: Find, number: Int) {
  require task.chart.is_well_packed(), task.is_numbered(find, number)
  claim places.is_first_image(task.sought.motif, find.mirror, task.chart, find.x, find.y)

  prove every view in 0..task.sought.views.size {
    if task.accepts(view, find.x, find.y) {
      places.is_first_image(task.sought.motif, find.mirror, task.chart, find.x, find.y)
    }
  } by {
    view_names_find(task, find, number, view)
  }
}

proof fn view_names_find(task: Task, find: Find, number: Int, view: Int) {
  require task.chart.is_well_packed(), task.is_numbered(find, number)
  require 0 <= view < task.sought.views.size, task.accepts(view, find.x, find.y)
  claim places.is_first_image(task.sought.motif, find.mirror, task.chart, find.x, find.y)

  (grid, views, x, y) = (task.sought.motif, task.sought.views, find.x, find.y)
  prove every other in 0..views.size {
    if task.accepts(other, x, y) { other == view }
  } by {
    only_one_view(task, view, other, x, y)
  }

  image_is_accepted(task, view, find.mirror, x, y)
}

proof fn ranks_are_numbers(task: Task, x: Int, y: Int) {
  require task.chart.is_well_packed(), x >= 0, y >= 0
  claim task.rank(x, y) == task.search().number(x, y)
  decreases (y, x)

  if x > 0 {
    ranks_are_numbers(task, x - 1, y)
    finds_are_places(task, x - 1, y)
  } else if y > 0 {
    ranks_are_numbers(task, task.chart.width, y - 1)
    row_ends(task, y - 1, task.chart.width)
  }
}

proof fn totals_agree(task: Task) {
  require task.chart.is_well_packed()
  claim task.total() == task.search().total()

  ranks_are_numbers(task, 0, task.chart.height)
  above_total(task, task.chart.height)
}

proof fn count_is_right(task: Task, kept: StripSet, done: Int, end: Int) {
  require task.are_kept(kept, done), task.has_none(done, end), 8 * end >= task.top_count

  spec search = task.search()
  claim if task.chart.is_well_packed() {
    task.total() == search.total() and every y in 0..task.chart.height {
      every x in 0..task.chart.width {
        Search { ..search, strips: kept }.has(x, y) == search.has(x, y)
      }
    }
  }

  if task.chart.is_well_packed() {
    totals_agree(task)
    prove every y in 0..task.chart.height {
      every x in 0..task.chart.width {
        Search { ..search, strips: kept }.has(x, y) == search.has(x, y)
      }
    } by {
      finds_are_places(task, x, y)
    }
  }
}

proof fn list_is_right(task: Task, finds: [Find], from: Int, to: Int) {
  require task.chart.is_well_packed(), task.are_listed(finds, from, min(to, task.total()))
  claim every find in finds {
    places.is_first_image(task.sought.motif, find.mirror, task.chart, find.x, find.y)
  }

  claim are_places(finds, task.search(), from, to)

  search = task.search()
  totals_agree(task)
  prove every i, find in finds {
    search.has(find.x, find.y)
      and places.is_first_image(task.sought.motif, find.mirror, task.chart, find.x, find.y)
  } by {
    finds_are_places(task, find.x, find.y)
    find_is_named(task, find, from + i)
  }

  prove every y in 0..task.chart.height {
    every x in 0..task.chart.width {
      number = search.number(x, y)
      if search.has(x, y) and from <= number < to {
        finds.get(number - from) is some(find) and find.x == x and find.y == y
      }
    }
  } by {
    ranks_are_numbers(task, x, y)
    find_is_listed(task, finds, from, to, x, y)
  }
}

proof fn find_is_listed(task: Task, finds: [Find], from: Int, to: Int, x: Int, y: Int) {
  require task.are_listed(finds, from, min(to, task.total()))
  claim if task.is_find(x, y) and from <= task.rank(x, y) < to {
    finds.get(task.rank(x, y) - from) is some(find) and find.x == x and find.y == y
  }

  if task.is_find(x, y) and from <= task.rank(x, y) < to {
    rank_rises(task, x, y, 0, task.top_count)
    find = finds[task.rank(x, y) - from]
    if y < find.y or (y == find.y and x < find.x) { rank_rises(task, x, y, find.x, find.y) }
  }
}
