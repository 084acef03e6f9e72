// The index: the packed charts, and for each key a list of the squares that have it.
//
// Stitches are numbered in reading order through all the charts, and a square goes by the number of
// its top left stitch. The file's sections are:
//
//   a gap-coded list of squares for each key that occurs
//   the buckets of a directory, which says where each list is and how long
//   the root, which has the charts and says where each bucket is
//
// So a search reads the root, a bucket for each of the motif's squares, and only the lists it
// picks.
import bytes { Bytes }
import io
import ./charts { Chart, Knitting, Symbol }
import ./gaps
import ./packed { Packed }
import ./sections { Section, Unreadable }
import ./squares { Key }

const keys_per_bucket = 64

pub data IndexedChart {
  name: Text,
  file: Text,
  line: Size,
  knitting: Knitting,
  palette: List<Symbol>,
  stitches: Packed,
}

pub fn IndexedChart.of(chart: Chart, file: Str) -> IndexedChart {
  IndexedChart {
    name: chart.name,
    file,
    line: chart.line,
    knitting: chart.knitting,
    palette: chart.palette,
    stitches: packed.pack(chart.grid),
  }
}

pub data Listing { key: Key, square_count: Size, squares: Section }

data Bucket { listings: List<Listing> }
data Root { charts: List<IndexedChart>, buckets: List<Section> } where buckets.size > 0

Bucket is Bytes { is_saved = true }
Root is Bytes { is_saved = true }

pub fn save(path: Path, take charts: List<IndexedChart>) {
  lists = list_squares(charts)
  io.save_with(path, output => {
    var writer = sections.start(output)

    // With an odd number of buckets, every bit of a key has a say in which it goes to.
    var buckets = List.filled((lists.size / keys_per_bucket) | 1, Bucket { listings: [] })
    for (key, list) in lists {
      listing = Listing { key, square_count: list.count, squares: writer.add(list.bytes, output) }
      buckets[bucket_of(key, buckets.size)].listings.push(listing)
    }

    directory = buckets.map(bucket => writer.add(bytes.encode(bucket), output))
    writer.finish(bytes.encode(Root { charts, buckets: directory }), output)
  })
}

fn bucket_of(key: Key, bucket_count: Size) -> Size { Int(key) % bucket_count }

// Returns each key that occurs, with its squares.
fn list_squares(charts: [IndexedChart]) -> List<(Key, gaps.Writer)> {
  var lists = List<(Key, gaps.Writer)>()
  var slots = List.filled(squares.key_count, u32(0))  // 1 more than a key's place in `lists`, or 0.
  var first_stitch = 0
  for chart in charts {
    squares.each_square(chart.stitches, chart.knitting, (key, stitch) => {
      if slots[key] == 0 {
        lists.push((key, gaps.Writer.new()))
        slots[key] = u32(lists.size)
      }

      lists[slots[key] - 1].1.add(first_stitch + stitch)
    })

    first_stitch += chart.stitches.stitch_count()
  }

  lists
}

pub type Index {
  pub readonly charts: List<IndexedChart>,
  pub readonly first_stitches: List<Size>,  // The number of each chart's top left stitch.
  stitch_count: Size,
  buckets: List<Section>,
  file: sections.Reader,
}

pub fn open(path: Path) -> Index {
  file = sections.open(path)
  root = bytes.try_decode<Root>(file.root()) else fail Unreadable.damaged
  Root { charts, buckets } = take root
  var first_stitches = List<Size>(), stitch_count = 0
  for chart in charts {
    first_stitches.push(stitch_count)
    stitch_count += chart.stitches.stitch_count()
  }

  Index { charts, first_stitches, stitch_count, buckets, file }
}

// Returns none if no chart has a square with this key.
pub fn Index.look_up(self, key: Key) -> Listing? {
  section = @buckets[bucket_of(key, @buckets.size)]
  bucket = bytes.try_decode<Bucket>(@file.read(section)) else fail Unreadable.damaged
  bucket.listings.first_where(listing => listing.key == key)
}

// Returns the numbers of a key's squares, in order.
pub fn Index.squares(self, listing: Listing) -> List<Size> {
  gaps.decode(@file.read(listing.squares), @stitch_count) else fail Unreadable.damaged
}
