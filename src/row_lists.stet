// For each key, a gap-coded list of the rows that have it, and a directory of those lists.
//
// So that they needn't all be in memory, the lists are written in installments. Each has the new
// bytes of every list, in the order of the keys. After the last come:
//
//   a bucket for each range of 128 keys that has any rows. It has each list's checksum in 4 bytes,
//     and then for each installment, as varints, where the range starts and each piece's size
//   the directory, with a byte for each key that says how rare it is, and then each bucket's section
import crc
import io
import leb128
import ./gaps
import ./keys { ChartKeys, Key, key_count }
import ./sections { Piece, Section, Unreadable }

const keys_per_bucket = 128
const bucket_count = key_count / keys_per_bucket
const checksums_size = 4 * keys_per_bucket

// In the directory, a section has where it is and its size in 8 bytes each, and its checksum in 4.
const section_size = 20

pub type Builder {
  pub readonly held_rows: Size = 0,  // How many have been added since the last installment.
  lists: List<gaps.Writer>,
  buckets: List<List<u8>>,
}

pub fn Builder.new() -> Builder {
  Builder {
    lists: List.filled(key_count, gaps.Writer.new()),
    buckets: List.filled(bucket_count, []),
  }
}

// Whether a row has been added to a key's list.
pub spec fn Builder.has(self, key: Key, row: Int) -> Bool {
  @lists.get(Int(key)) is some(list) and any number in list.numbers { number == row }
}

// Whether the first `count` of a chart's keys have their rows in the lists.
pub spec fn Builder.has_keys(self, chart: ChartKeys, count: Int, first_row: Int) -> Bool {
  every key: Key {
    every half_row: Size {
      not chart.has_among_first(count, key, half_row) or @has(key, first_row + half_row)
    }
  }
}

// Whether no list has lost a row.
pub spec fn Builder.keeps(self, before: Builder) -> Bool {
  @lists.size == before.lists.size
    and every key, list in before.lists { list.numbers.is_prefix_of(@lists[key].numbers) }
}

// Charts have to come in order. `first_row` is the number of this one's top row.
pub fn Builder.add(edit self, chart: ChartKeys, first_row: Size) {
  claim @keeps(old self) and @has_keys(chart, chart.count(), first_row)

  var half_row = -1
  for i in 0..chart.count() {
    key = chart.key(i, edit half_row)
    @lists[key].add(first_row + half_row)
  }

  @held_rows += chart.count()
}

pub fn Builder.write_installment(
  edit self,
  edit writer: sections.Writer,
  output: fn([u8]) fails io.Error,
) {
  for number in 0..bucket_count {
    edit lists = @lists.chunk(number, keys_per_bucket)
    if lists.all(list => list.bytes.is_empty()) { continue }

    edit bucket = @buckets[number]
    bucket.grow_to(checksums_size, 0)
    leb128.put(edit bucket, u64(writer.size))
    for i in 0..keys_per_bucket {
      leb128.put(edit bucket, u64(lists[i].bytes.size))
      if lists[i].bytes.is_empty() { continue }
      bucket.store_le32(4 * i, crc.crc32c(bucket.load_le32(4 * i), lists[i].bytes))
      writer.add_piece(lists[i].bytes, output)
      lists[i].forget_bytes()
    }
  }

  @held_rows = 0
}

// Returns the directory's section.
pub fn Builder.finish(
  edit self,
  edit writer: sections.Writer,
  output: fn([u8]) fails io.Error,
) -> Section {
  @write_installment(edit writer, output)
  var directory = @lists.map(list => rarity_of(list.count))
  for bucket in @buckets {
    section = writer.add(bucket, output)
    directory.put_le64(u64(section.at))
    directory.put_le64(u64(section.size))
    directory.put_le32(section.checksum)
  }

  writer.add(directory, output)
}

// Returns a number that rises with the count, in 8 steps each time that it doubles. It's 0 only if
// the count is.
fn rarity_of(row_count: Size) -> u8 {
  dropped_bits = max(u64(row_count).bit_width() - 4, 0)
  u8(min(8 * dropped_bits + (row_count >> dropped_bits), 255))
}

pub type Directory { file: read sections.Reader, bytes: List<u8>, row_count: Size }
  where bytes.size == key_count + bucket_count * section_size

// Rows are numbered below `row_count`.
pub fn open(file: sections.Reader, section: Section, row_count: Size) -> Directory {
  bytes = file.read(section)
  if bytes.size != key_count + bucket_count * section_size { fail Unreadable.damaged }
  Directory { file, bytes, row_count }
}

// This is lower for a rarer key, and 0 for one that's in no chart.
pub inline fn Directory.rarity(self, key: Key) -> u8 { @bytes[key] }

// Returns how many rows a key has, to within an eighth.
pub fn Directory.rough_count(self, key: Key) -> Size {
  rarity = Int(@rarity(key))
  if rarity < 16 { rarity } else { (8 + rarity % 8) << (rarity / 8 - 1) }
}

pub spec fn is_rising(rows: [Size]) -> Bool {
  every j in 0..rows.size {
    every i in 0..j { rows[i] < rows[j] }
  }
}

// Returns the numbers of a key's rows, in order.
pub fn Directory.rows(self, key: Key) -> List<Size> {
  claim if succeeds { is_rising(result) }

  if @rarity(key) == 0 { return [] }
  entry = @bytes[key_count..].chunk(key / keys_per_bucket, section_size)
  (start, size) = (size_of(entry.load_le64(0)), size_of(entry.load_le64(8)))
  bucket = @file.read(Section { at: start, size, checksum: entry.load_le32(16) })
  (pieces, checksum) = locate(bucket, key % keys_per_bucket)
  gaps.decode(@file.read_pieces(pieces, checksum), @row_count) else fail Unreadable.damaged
}

// Returns the pieces of a bucket's list, and the checksum of them all.
fn locate(bucket: [u8], list: Int) -> (List<Piece>, u32) {
  checksum = bucket.le32(4 * list) else fail Unreadable.damaged
  var pieces = List<Piece>(), at = checksums_size
  while at < bucket.size {
    var start = size_of(leb128.read(bucket, edit at))
    for i in 0..keys_per_bucket {
      size = size_of(leb128.read(bucket, edit at))
      if i == list and size > 0 { pieces.push(Piece { at: start, size }) }
      start = Size.of(start + size) else fail Unreadable.damaged
    }
  }

  (pieces, checksum)
}

inline fn size_of(number: u64?) -> Size {
  Size.of(number else fail Unreadable.damaged) else fail Unreadable.damaged
}
