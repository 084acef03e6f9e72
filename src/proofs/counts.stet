// Why finds are counted once each, and listed in order.
part of matcher

// How many finds come before a place.

spec fn Task.in_row(self, y: Int, x: Int) -> Int {
  claim result >= 0

  if x <= 0 { 0 } else { @in_row(y, x - 1) + Int(@is_find(x - 1, y)) }
}

spec fn Task.above(self, y: Int) -> Int {
  claim result >= 0

  if y <= 0 { 0 } else { @above(y - 1) + @in_row(y - 1, @columns) }
}

spec fn Task.rank(self, x: Int, y: Int) -> Int { @above(y) + @in_row(y, x) }

spec fn Task.total(self) -> Int { @above(@top_count) }

proof fn row_rises(task: Task, y: Int, from: Int, to: Int) {
  require 0 <= from <= to
  claim task.in_row(y, from) <= task.in_row(y, to)
  claim if every x in from..to { not task.is_find(x, y) } {
    task.in_row(y, from) == task.in_row(y, to)
  }

  if from < to { row_rises(task, y, from, to - 1) }
}

proof fn row_ends(task: Task, y: Int, x: Int) {
  require y >= 0, x >= task.columns
  claim task.rank(x, y) == task.above(y + 1)
}

proof fn above_rises(task: Task, from: Int, to: Int) {
  require 0 <= from <= to
  claim task.above(from) <= task.above(to)
  claim if every y in from..to {
    every x in 0..task.columns { not task.is_find(x, y) }
  } {
    task.above(from) == task.above(to)
  }

  if from < to { above_rises(task, from, to - 1) }
}

proof fn above_total(task: Task, y: Int) {
  require y >= 0
  claim task.above(y) <= task.total() and (y < task.top_count or task.above(y) == task.total())

  if y >= task.top_count { above_rises(task, task.top_count, y) }
}

proof fn none_are_left(task: Task, done: Size, end: Int) {
  require task.has_none(done, end), 8 * end >= task.top_count
  claim task.above(8 * done) == task.total()

  above_rises(task, 8 * done, 8 * end)
  above_total(task, 8 * end)
}

// A find comes before every later place.
proof fn rank_rises(task: Task, x: Int, y: Int, later_x: Int, later_y: Int) {
  require task.is_find(x, y), y < later_y or (y == later_y and x < later_x)
  claim task.rank(x, y) < task.rank(later_x, later_y)

  row_rises(task, y, x + 1, if y == later_y { later_x } else { task.columns })
}

// Counting a group's bits.

spec fn ones(byte: u8) -> Int {
  opaque

  claim 0 <= result <= 8

  Int(is_set(byte, 0))
    + Int(is_set(byte, 1))
    + Int(is_set(byte, 2))
    + Int(is_set(byte, 3))
    + Int(is_set(byte, 4))
    + Int(is_set(byte, 5))
    + Int(is_set(byte, 6))
    + Int(is_set(byte, 7))
}

spec fn ones_before(bytes: [u8], count: Int) -> Int {
  claim 0 <= result <= 8 * max(count, 0)

  if count <= 0 {
    0
  } else {
    ones_before(bytes, count - 1) + ones(byte_at(bytes, count - 1))
  }
}

spec fn sum_of(counts: [u64; 8]) -> Int {
  Int(counts[0])
    + Int(counts[1])
    + Int(counts[2])
    + Int(counts[3])
    + Int(counts[4])
    + Int(counts[5])
    + Int(counts[6])
    + Int(counts[7])
}

// The number of bits that are set, among the lowest `count`.
spec fn low_ones(word: u64, count: Int) -> Int {
  if count <= 0 { 0 } else { low_ones(word, count - 1) + Int(has_bit(word, count - 1)) }
}

proof fn one_more_one(word: u64, count: Int) {
  require 0 <= count < 64
  claim low_part(word, count + 1).count_ones()
      == low_part(word, count).count_ones() + Int(has_bit(word, count)) by {
    cases count
  }
}

spec fn low_part(word: u64, count: Int) -> u64 {
  if 0 <= count < 64 { word & ~(~u64(0) <<% count) } else { word }
}

proof fn ones_are_counted(word: u64, count: Int) {
  require 0 <= count <= 64
  claim low_part(word, count).count_ones() == low_ones(word, count)

  if count > 0 {
    ones_are_counted(word, count - 1)
    one_more_one(word, count - 1)
  }
}

proof fn word_ones(bytes: [u8], at: Int, word: u64, count: Int) {
  require at >= 0,
    0 <= count <= 8,
    every i in 0..8 { blocks.byte_of(word, i) == byte_at(bytes, at + i) }
  claim ones_before(bytes, at + count) == ones_before(bytes, at) + low_ones(word, 8 * count)

  if count > 0 {
    word_ones(bytes, at, word, count - 1)
    byte_ones(word, count - 1)
  }
}

proof fn byte_ones(word: u64, i: Int) {
  require 0 <= i < 8
  claim low_ones(word, 8 * i + 8) == low_ones(word, 8 * i) + ones(blocks.byte_of(word, i))

  prove every r in 0..8 {
    is_set(blocks.byte_of(word, i), r) == has_bit(word, 8 * i + r)
  } by bits
}

proof fn block_ones(bytes: [u8], at: Size, words: blocks.Words) {
  require every i in 0..64 { blocks.byte_in(words, i) == byte_at(bytes, at + i) }
  claim ones_before(bytes, at + 64)
    == ones_before(bytes, at)
      + words[0].count_ones()
      + words[1].count_ones()
      + words[2].count_ones()
      + words[3].count_ones()
      + words[4].count_ones()
      + words[5].count_ones()
      + words[6].count_ones()
      + words[7].count_ones()

  prove every k in 0..8 {
    ones_before(bytes, at + 8 * k + 8) == ones_before(bytes, at + 8 * k) + words[k].count_ones()
  } by {
    word_ones(bytes, at + 8 * k, words[k], 8)
    ones_are_counted(words[k], 64)
  }
}

// The finds in the first `x` columns of some rows.
spec fn Task.in_rows(self, top: Int, count: Int, x: Int) -> Int {
  if count <= 0 { 0 } else { @in_rows(top, count - 1, x) + @in_row(top + count - 1, x) }
}

proof fn strip_count(task: Task, group: Group, found: [u8], strip: Int, x: Int) {
  require task.wants(group), task.has_marks(group, :found, task.sought.views.size, 0, found)
  require 0 <= strip < group.count, 0 <= x <= task.stride

  spec top = 8 * (group.first + strip)
  claim ones_before(found, strip * task.stride + x)
    == ones_before(found, strip * task.stride) + task.in_rows(top, 8, x)

  unfold task.in_rows(top, 8, x) 9
  if x > 0 {
    strip_count(task, group, found, strip, x - 1)
    byte = byte_at(found, strip * task.stride + x - 1)
    prove every r in 0..8 {
      task.in_row(top + r, x) == task.in_row(top + r, x - 1) + Int(is_set(byte, r))
    } by {
      mark_at(task, group, :found, found, strip, x - 1, r)
    }
  }
}

proof fn rows_count(task: Task, top: Int, count: Int) {
  require top >= 0, count >= 0
  claim task.above(top + count) == task.above(top) + task.in_rows(top, count, task.stride)

  if count > 0 {
    rows_count(task, top, count - 1)
    row_ends(task, top + count - 1, task.stride)
  }
}

proof fn strips_count(task: Task, group: Group, found: [u8], count: Int) {
  require task.wants(group), task.has_marks(group, :found, task.sought.views.size, 0, found)
  require 0 <= count <= group.count
  claim ones_before(found, count * task.stride)
    == task.above(8 * (group.first + count)) - task.above(8 * group.first)

  if count > 0 {
    strips_count(task, group, found, count - 1)
    strip_count(task, group, found, count - 1, task.stride)
    rows_count(task, 8 * (group.first + count - 1), 8)
  }
}

proof fn spare_bytes_count(task: Task, group: Group, found: [u8], end: Int) {
  spec size = group.count * task.stride

  require task.has_marks(group, :found, task.sought.views.size, 0, found),
    size <= end <= (size + 127) / 128 * 128

  claim ones_before(found, end) == ones_before(found, size)

  if end > size {
    spare_bytes_count(task, group, found, end - 1)
    prove task.is_marked(group, :found, task.sought.views.size, end - 1, byte_at(found, end - 1))
  }
}

proof fn group_count(task: Task, done: Size, group: Group, found: [u8]) {
  require task.has_none(done, group.first),
    task.wants(group),
    task.has_marks(group, :found, task.sought.views.size, 0, found)

  spec end = (group.count * task.stride + 63) / 64 * 64
  claim task.above(8 * group.first) == task.above(8 * done)
  claim task.above(8 * (group.first + group.count))
    == task.above(8 * done) + ones_before(found, end)

  above_rises(task, 8 * done, 8 * group.first)
  strips_count(task, group, found, group.count)
  spare_bytes_count(task, group, found, end)
}

// A tally's strips.

// Whether these are among the task's strips, and include each before `done` that has a find.
spec fn Task.are_kept(self, strips: StripSet, done: Int) -> Bool {
  (every i in 0..64 { not has_bit(strips, i) or has_bit(@strips, i) }) and every y in 0..8 * done {
    every x in 0..@columns { not @is_find(x, y) or places.has_strip(strips, y / 8) }
  }
}

proof fn one_more_group(task: Task, strips: StripSet, done: Int, group: Group, with_finds: u8) {
  require task.are_kept(strips, done),
    task.has_none(done, group.first),
    task.wants(group),
    task.finds_are_in(group, with_finds)

  spec more = strips | (u64(with_finds) <<% (group.first % 64))
  claim task.are_kept(more, group.first + group.count)

  prove every i in 0..64 { not has_bit(more, i) or has_bit(task.strips, i) } by {
    strip = i - group.first % 64
    if is_set(with_finds, strip) {
      prove strip < group.count and places.has_strip(task.strips, group.first + strip)
    }
  }

  prove every y in 8 * group.first..8 * (group.first + group.count) {
    every x in 0..task.columns { not task.is_find(x, y) or places.has_strip(more, y / 8) }
  }
}

// Listing.

spec fn Task.is_run(self, group: Group, run: Run) -> Bool {
  group.first <= run.y / 8 < group.first + group.count
    and every k in 0..64 { has_bit(run.finds, k) == @is_find(run.x + k, run.y) }
}

spec fn Task.after_runs(self, runs: [Run], count: Int, start: Int) -> Int {
  if 0 < count <= runs.size { @rank(runs[count - 1].x + 64, runs[count - 1].y) } else { start }
}

// Whether the first `count` runs have the group's finds, up to number `end`.
spec fn Task.are_runs(self, group: Group, runs: [Run], count: Int, end: Int) -> Bool {
  start = @above(8 * group.first)
  0 <= count <= runs.size and @after_runs(runs, count, start) == end and every i in 0..count {
    @is_run(group, runs[i]) and @rank(runs[i].x, runs[i].y) == @after_runs(runs, i, start)
  }
}

proof fn one_more_run(task: Task, group: Group, runs: [Run], count: Int, run: Run) {
  require task.are_runs(group, runs, count, task.rank(run.x, run.y)), task.is_run(group, run)
  claim if count < runs.size {
    task.are_runs(
      group,
      runs.with_item_at(count, run),
      count + Int(run.finds != 0),
      task.rank(run.x + 64, run.y),
    )
  }
}

proof fn run_count_is_right(task: Task, group: Group, run: Run) {
  require task.is_run(group, run)
  claim task.rank(run.x + 64, run.y) == task.rank(run.x, run.y) + run.finds.count_ones()

  run_ones(task, group, run, 64)
}

proof fn run_ones(task: Task, group: Group, run: Run, count: Int) {
  require task.is_run(group, run), 0 <= count <= 64
  claim task.in_row(run.y, run.x + count) == task.in_row(run.y, run.x) + low_ones(run.finds, count)

  if count > 0 { run_ones(task, group, run, count - 1) }
}

// Whether `columns` has the run's finds from this number on.
spec fn Task.is_rest(self, run: Run, columns: u64, number: Int) -> Bool {
  opaque
  @rank(run.x, run.y) <= number and every k in 0..64 {
    has_bit(columns, k) == (@is_find(run.x + k, run.y) and @rank(run.x + k, run.y) >= number)
  }
}

proof fn whole_run(task: Task, group: Group, run: Run) {
  require task.is_run(group, run)
  claim task.is_rest(run, run.finds, task.rank(run.x, run.y))
}

// Each number in a row belongs to some find.
proof fn number_is_taken(task: Task, run: Run, count: Int, number: Int) {
  require count >= 0, task.rank(run.x, run.y) <= number < task.rank(run.x + count, run.y)
  claim any k in 0..count {
    task.is_find(run.x + k, run.y) and task.rank(run.x + k, run.y) == number
  }

  if number < task.rank(run.x + count - 1, run.y) and count > 0 {
    number_is_taken(task, run, count - 1, number)
  }
}

proof fn next_find(task: Task, run: Run, columns: u64, number: Int) {
  require task.is_rest(run, columns, number), number < task.rank(run.x + 64, run.y)

  spec x = run.x + columns.trailing_zeros()
  claim columns != 0 and task.is_find(x, run.y) and task.rank(x, run.y) == number
  claim task.is_rest(run, columns & (columns -% 1), number + 1)

  number_is_taken(task, run, 64, number)
  blocks.lowest_bit(columns)
  prove every k in 0..64 {
    run.x + k <= x or task.rank(x, run.y) < task.rank(run.x + k, run.y)
  } by {
    rank_rises(task, x, run.y, run.x + k, run.y)
  }
}

spec fn Task.is_numbered(self, find: Find, number: Int) -> Bool {
  @is_find(find.x, find.y)
    and @rank(find.x, find.y) == number
    and find.mirror.flips_x == @marks(:flipped_x, @sought.views.size, find.x, find.y)
    and find.mirror.flips_y == @marks(:flipped_y, @sought.views.size, find.x, find.y)
}

spec fn Task.are_listed(self, finds: [Find], from: Int, to: Int) -> Bool {
  finds.size == max(to - from, 0) and every i, find in finds { @is_numbered(find, from + i) }
}

// Finds are inside the task's columns and rows, and their numbers rise in reading order.
proof fn list_fits(task: Task, finds: [Find], from: Int) {
  require every i, find in finds { task.is_numbered(find, from + i) }
  claim all_fit(finds, task.chart, task.knitting, task.sought) and are_in_order(finds)

  prove every j in 0..finds.size {
    every i in 0..j {
      finds[i].y < finds[j].y or (finds[i].y == finds[j].y and finds[i].x < finds[j].x)
    }
  } by {
    prove task.is_numbered(finds[i], from + i) and task.is_numbered(finds[j], from + j)
    rank_rises(task, finds[j].x, finds[j].y, finds[i].x, finds[i].y)
  }
}
