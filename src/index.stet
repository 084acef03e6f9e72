// The index: the packed charts, and for each key a list of the rows that have it.
//
// Strips are numbered through all the charts, and an even row goes by 4 times its strip's number,
// plus half its row in the strip. The file's sections are:
//
//   shelves, each of some charts' records and then a table of them
//   between and after the shelves, the lists of rows and their directory (row_lists.stet)
//   the root, which says where the tables and the directory are
//
// So a search reads the root, the directory, the few lists that it picks, and the charts they name.
import bytes { Bytes }
import io
import leb128
import ./blocks { block_size }
import ./keys { ChartKeys }
import ./old_index
import ./records { Record }
import ./row_lists { Directory }
import ./sections { Section, Unreadable }

// The root starts with this. The first version's doesn't.
const version_tag = "version 2\n"

// The lists are written out once they've gained this many rows.
const rows_per_installment = 1 << 20

// A shelf is closed once its records have this many bytes.
const shelf_size = 64 * 1024

pub const rows_per_strip = 4

// For each chart, the table has its record's size and how many strips it has, as varints, and the
// record's checksum.
pub data Shelf { first_strip: Size, strip_count: Size, records_at: Size, table: Section }

// Only an index that was converted from the first version has no directory.
data Contents { chart_count: Size, shelves: List<Shelf>, directory: Section? }

Contents is Bytes { is_saved = true }

// A chart that's ready to be added to an index.
pub data Entry { record: List<u8>, keys: ChartKeys }

pub fn Entry.of(take record: List<u8>, edit lister: keys.Lister) -> Entry {
  claim result.record == old record
  claim records.open(result.record) is some(chart)
    and (not chart.stitches.is_well_packed() or result.keys.cover(chart.stitches, chart.knitting))

  chart = opened(record)
  chart_keys = lister.keys_of(chart.stitches, chart.knitting)
  Entry { record, keys: chart_keys }
}

inline fn opened(record: [u8]) -> Record { records.open(record) else panic("it was just packed") }

// Writes an index a chart at a time.
pub type Builder {
  pub readonly chart_count: Size = 0,
  pub readonly stitch_count: Size = 0,
  writer: sections.Writer,
  shelves: List<Shelf> = [],
  shelf: Shelf,  // The one that's being filled.
  table: List<u8> = [],
  lists: row_lists.Builder? = none,  // Once a chart has come with its keys.
}

pub fn Builder.start(output: fn([u8]) fails io.Error) -> Builder {
  writer = sections.start(output)
  Builder { writer, shelf: empty_shelf(0, writer.size) }
}

fn empty_shelf(first_strip: Size, records_at: Size) -> Shelf {
  Shelf { first_strip, strip_count: 0, records_at, table: Section { at: 0, size: 0, checksum: 0 } }
}

pub fn Builder.add(edit self, entry: Entry, output: fn([u8]) fails io.Error) {
  // A chart's keys are listed under the number that its first strip is about to get.
  claim row_lists.Builder.add called
  claim before row_lists.Builder.add(_, chart, first_row) {
    chart == entry.keys
      and first_row == rows_per_strip * (old @shelf.first_strip + old @shelf.strip_count)
  }

  if @lists is none { @lists = row_lists.Builder.new() }
  edit lists = @lists else panic("they were just made")
  lists.add(entry.keys, (@shelf.first_strip + @shelf.strip_count) * rows_per_strip)
  @shelve(entry.record, output)
}

fn Builder.shelve(edit self, record: [u8], output: fn([u8]) fails io.Error) {
  stitches = opened(record).stitches
  section = @writer.add(record[..record.size - block_size], output)
  leb128.put(edit @table, u64(section.size))
  leb128.put(edit @table, u64(stitches.count()))
  @table.put_le32(section.checksum)
  @shelf.strip_count += stitches.count()
  @chart_count += 1
  @stitch_count += stitches.width * stitches.height
  if @writer.size - @shelf.records_at >= shelf_size { @close_shelf(output) }
}

fn Builder.close_shelf(edit self, output: fn([u8]) fails io.Error) {
  if @table.is_empty() { return }
  @shelf.table = @writer.add(@table, output)
  @shelves.push(@shelf)
  if edit @lists is some(lists) and lists.held_rows >= rows_per_installment {
    lists.write_installment(edit @writer, output)
  }

  @shelf = empty_shelf(@shelf.first_strip + @shelf.strip_count, @writer.size)
  @table.clear()
}

pub fn Builder.finish(edit self, output: fn([u8]) fails io.Error) {
  @close_shelf(output)
  directory = if edit @lists is some(lists) {
    some(lists.finish(edit @writer, output))
  } else {
    none
  }

  contents = Contents { chart_count: @chart_count, shelves: @shelves, directory }
  @writer.finish(concat([version_tag, bytes.encode(contents)]), output)
}

pub type Index {
  pub readonly chart_count: Size,
  pub readonly shelves: List<Shelf>,
  pub readonly strip_count: Size,
  pub readonly file: sections.Reader,
  directory: Section?,
}

pub fn open(path: Path) -> Index {
  var file = sections.open(path)
  var root = file.root()
  if not root.starts_with(version_tag) {
    file = sections.of_bytes(rebuild(old_index.convert(root)))
    root = file.root()
  }

  contents = bytes.try_decode<Contents>(root[version_tag.size..]) else fail Unreadable.damaged
  Contents { chart_count, shelves, directory } = take contents

  // Each strip takes a byte or more, so a wrong count can't use up the memory.
  var strip_count = 0
  for shelf in shelves {
    if shelf.first_strip != strip_count { fail Unreadable.damaged }
    strip_count += shelf.strip_count
    if strip_count > file.size { fail Unreadable.damaged }
  }

  Index { chart_count, shelves, strip_count, file, directory }
}

// Returns an index of these records that has no lists.
fn rebuild(take charts: List<List<u8>>) -> List<u8> {
  var file = List<u8>()
  var builder = Builder.start(piece => file.extend(piece))
  for record in take charts { builder.shelve(record, piece => file.extend(piece)) }
  builder.finish(piece => file.extend(piece))
  file
}

// Returns none if the index has no lists.
pub fn Index.lists(self) -> Directory? {
  row_count = Size.of(@strip_count * rows_per_strip) else fail Unreadable.damaged
  row_lists.open(@file, try @directory, row_count)
}

// Calls `visit` with each record's section, the number of its first strip, and how many it has.
pub inline fn Index.each_on_shelf(self, shelf: Shelf, visit: fn(Section, Size, Size)) {
  table = @file.read(shelf.table)
  var at = 0, record_at = shelf.records_at, strip = shelf.first_strip
  while at < table.size {
    size = read_size(table, edit at, shelf.table.at - record_at)
    strip_count = read_size(table, edit at, shelf.first_strip + shelf.strip_count - strip)
    checksum = table.le32(at) else fail Unreadable.damaged
    at += 4
    visit(Section { at: record_at, size, checksum }, strip, strip_count)
    record_at += size
    strip += strip_count
  }
}

inline fn read_size(table: [u8], edit at: Int, most: Int) -> Size {
  size =
    Size.of(leb128.read(table, edit at) else fail Unreadable.damaged) else fail Unreadable.damaged
  if size > most { fail Unreadable.damaged }
  size
}
