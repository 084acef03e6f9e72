// The index: the packed charts, and for each key a list of the rows that have it.
//
// Strips are numbered through all the charts, and an even row goes by 4 times its strip's number,
// plus half its row in the strip. The file's sections are:
//
//   shelves, each of some charts' records and then a table of them
//   a gap-coded list of rows for each key that occurs
//   the buckets of a directory, which says where each list is
//   a byte for each key, which says how rare it is
//   the root, which says where the tables, the buckets and those bytes are
//
// So a search reads the root, the rarities, the few lists that it picks, and the charts they name.
import bytes { Bytes }
import io
import leb128
import ./blocks { block_size }
import ./gaps
import ./keys { ChartKeys, Key, key_count }
import ./old_index
import ./records { Record }
import ./sections { Section, Unreadable }

// The root starts with this. The first version's doesn't.
const version_tag = "version 2\n"

const keys_per_bucket = 64

// A shelf is closed once its records have this many bytes.
const shelf_size = 64 * 1024

pub const rows_per_strip = 4

// For each chart, the table has its record's size and how many strips it has, as varints, and the
// record's checksum.
pub data Shelf { first_strip: Size, strip_count: Size, records_at: Size, table: Section }

pub data RowList { key: Key, row_count: Size, rows: Section }

data KeyBucket { lists: List<RowList> }
data Directory { rarities: Section, buckets: List<Section> } where buckets.size > 0

// Only an index that was converted from the first version has no directory.
data Contents { chart_count: Size, shelves: List<Shelf>, directory: Directory? }

KeyBucket is Bytes { is_saved = true }
Contents is Bytes { is_saved = true }

fn bucket_of(key: Key, bucket_count: Size) -> Size { Int(key) % bucket_count }

// A chart that's ready to be added to an index.
pub data Entry { record: List<u8>, keys: ChartKeys }

pub fn Entry.of(take record: List<u8>, edit lister: keys.Lister) -> Entry {
  chart = opened(record)
  chart_keys = lister.keys_of(chart.stitches, chart.knitting)
  Entry { record, keys: chart_keys }
}

inline fn opened(record: [u8]) -> Record { records.open(record) else panic("it was just packed") }

// Writes an index a chart at a time. Only the lists of rows stay in memory until the end.
pub type Builder {
  pub readonly chart_count: Size = 0,
  pub readonly stitch_count: Size = 0,
  writer: sections.Writer,
  shelves: List<Shelf> = [],
  shelf: Shelf,  // The one that's being filled.
  table: List<u8> = [],
  lists: List<gaps.Writer> = [],  // One for each key, once there's a chart with keys.
}

pub fn Builder.start(output: fn([u8]) fails io.Error) -> Builder {
  writer = sections.start(output)
  Builder { writer, shelf: empty_shelf(0, writer.size) }
}

fn empty_shelf(first_strip: Size, records_at: Size) -> Shelf {
  Shelf { first_strip, strip_count: 0, records_at, table: Section { at: 0, size: 0, checksum: 0 } }
}

pub fn Builder.add(edit self, entry: Entry, output: fn([u8]) fails io.Error) {
  @lists.grow_to(key_count, gaps.Writer.new())
  first_row = (@shelf.first_strip + @shelf.strip_count) * rows_per_strip
  entry.keys.each((key, half_row) => @lists[key].add(first_row + half_row))
  @shelve(entry.record, output)
}

fn Builder.shelve(edit self, record: [u8], output: fn([u8]) fails io.Error) {
  stitches = opened(record).stitches
  section = @writer.add(record[..record.size - block_size], output)
  leb128.put(edit @table, u64(section.size))
  leb128.put(edit @table, u64(stitches.count()))
  @table.put_le32(section.checksum)
  @shelf.strip_count += stitches.count()
  @chart_count += 1
  @stitch_count += stitches.width * stitches.height
  if @writer.size - @shelf.records_at >= shelf_size { @close_shelf(output) }
}

fn Builder.close_shelf(edit self, output: fn([u8]) fails io.Error) {
  if @table.is_empty() { return }
  @shelf.table = @writer.add(@table, output)
  @shelves.push(@shelf)
  @shelf = empty_shelf(@shelf.first_strip + @shelf.strip_count, @writer.size)
  @table.clear()
}

pub fn Builder.finish(edit self, output: fn([u8]) fails io.Error) {
  @close_shelf(output)
  directory = if @lists.is_empty() { none } else { some(@write_lists(output)) }
  contents = Contents { chart_count: @chart_count, shelves: @shelves, directory }
  @writer.finish(concat([version_tag, bytes.encode(contents)]), output)
}

fn Builder.write_lists(edit self, output: fn([u8]) fails io.Error) -> Directory {
  // With an odd number of buckets, every bit of a key has a say in which it goes to.
  bucket_count = (@lists.count(list => list.count > 0) / keys_per_bucket) | 1
  var buckets = List.filled(bucket_count, KeyBucket { lists: [] })
  for number, list in @lists {
    if list.count == 0 { continue }
    (key, rows) = (Key(number), @writer.add(list.bytes, output))
    buckets[bucket_of(key, bucket_count)].lists.push(RowList { key, row_count: list.count, rows })
  }

  Directory {
    buckets: buckets.map(bucket => @writer.add(bytes.encode(bucket), output)),
    rarities: @writer.add(@lists.map(list => rarity_of(list.count)), output),
  }
}

// Returns a number that rises with the count, in 8 steps each time that it doubles. It's 0 only if
// the count is.
fn rarity_of(row_count: Size) -> u8 {
  dropped_bits = max(u64(row_count).bit_width() - 4, 0)
  u8(min(8 * dropped_bits + (row_count >> dropped_bits), 255))
}

pub type Index {
  pub readonly chart_count: Size,
  pub readonly shelves: List<Shelf>,
  pub readonly strip_count: Size,
  pub readonly file: sections.Reader,
  directory: Directory?,
}

pub fn open(path: Path) -> Index {
  var file = sections.open(path)
  var root = file.root()
  if not root.starts_with(version_tag) {
    file = sections.of_bytes(rebuild(old_index.convert(root)))
    root = file.root()
  }

  contents = bytes.try_decode<Contents>(root[version_tag.size..]) else fail Unreadable.damaged
  Contents { chart_count, shelves, directory } = take contents

  // Each strip takes a byte or more, so a wrong count can't use up the memory.
  var strip_count = 0
  for shelf in shelves {
    if shelf.first_strip != strip_count { fail Unreadable.damaged }
    strip_count += shelf.strip_count
    if strip_count > file.size { fail Unreadable.damaged }
  }

  Index { chart_count, shelves, strip_count, file, directory }
}

// Returns an index of these records that has no lists.
fn rebuild(take charts: List<List<u8>>) -> List<u8> {
  var file = List<u8>()
  var builder = Builder.start(piece => file.extend(piece))
  for record in take charts { builder.shelve(record, piece => file.extend(piece)) }
  builder.finish(piece => file.extend(piece))
  file
}

// Returns a byte for each key, which is lower for a rarer one and 0 for one that's in no chart.
// Returns none if the index has no lists.
pub fn Index.rarities(self) -> List<u8>? {
  rarities = @file.read(try @directory?.rarities)
  if rarities.size != key_count { fail Unreadable.damaged }
  rarities
}

// Looks up a key whose rarity isn't 0.
pub fn Index.look_up(self, key: Key) -> RowList {
  directory = @directory else panic("there are rarities only if there's a directory")
  section = directory.buckets[bucket_of(key, directory.buckets.size)]
  bucket = bytes.try_decode<KeyBucket>(@file.read(section)) else fail Unreadable.damaged
  bucket.lists.first_where(list => list.key == key) else fail Unreadable.damaged
}

// Returns the numbers of a key's rows, in order.
pub fn Index.rows(self, list: RowList) -> List<Size> {
  limit = Size.of(@strip_count * rows_per_strip) else fail Unreadable.damaged
  gaps.decode(@file.read(list.rows), limit) else fail Unreadable.damaged
}

// Calls `visit` with each record's section, the number of its first strip, and how many it has.
pub inline fn Index.each_on_shelf(self, shelf: Shelf, visit: fn(Section, Size, Size)) {
  table = @file.read(shelf.table)
  var at = 0, record_at = shelf.records_at, strip = shelf.first_strip
  while at < table.size {
    size = read_size(table, edit at, shelf.table.at - record_at)
    strip_count = read_size(table, edit at, shelf.first_strip + shelf.strip_count - strip)
    checksum = table.le32(at) else fail Unreadable.damaged
    at += 4
    visit(Section { at: record_at, size, checksum }, strip, strip_count)
    record_at += size
    strip += strip_count
  }
}

inline fn read_size(table: [u8], edit at: Int, most: Int) -> Size {
  size =
    Size.of(leb128.read(table, edit at) else fail Unreadable.damaged) else fail Unreadable.damaged
  if size > most { fail Unreadable.damaged }
  size
}
