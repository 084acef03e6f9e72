// The first version's index, which can still be searched. Its charts are all in its root, and are
// converted each time that it's opened. Its lists of squares aren't used.
import bytes { Bytes }
import parallel
import ./blocks { block_size }
import ./charts { Knitting, Symbol }
import ./grid { Extent }
import ./records
import ./sections { Section, Unreadable }
import ./strips { strip_height }

// With these at the end, even the last stitch can be read by a 64-bit load.
const spare_bytes = 7

type Planes = Int where 1 <= it <= 32

// Each row is stored as bit planes: bit 0 of all its stitches' colors, then bit 1, and so on. The
// planes and rows follow each other with no padding, lowest bit of each byte first.
type Packed { width: Extent, height: Extent, planes: Planes, bits: List<u8> }
  where is_right_size(width, height, planes, bits.size)

Packed is Bytes

// The numbers may come from a file, so their product may not fit.
fn is_right_size(width: Extent, height: Extent, planes: Planes, byte_count: Size) -> Bool {
  stitch_count = width.checked_mul(height) else return false
  bit_count = stitch_count.checked_mul(planes) else return false
  bit_count.ceil_div(8) == byte_count - spare_bytes
}

data IndexedChart {
  name: Text,
  file: Text,
  line: Size,
  knitting: Knitting,
  palette: List<Symbol>,
  stitches: Packed,
}

data Root { charts: List<IndexedChart>, buckets: List<Section> } where buckets.size > 0

Root is Bytes { is_saved = true }

// Returns a record for each chart.
pub fn convert(take root: List<u8>) -> List<List<u8>> {
  decoded = bytes.try_decode<Root>(root) else fail Unreadable.damaged
  _ = take root
  parallel.map(decoded.charts, record_of)
}

// Each bit of a byte, as the lowest bit of a byte of its own.
const spread: List<u64> = List.filled_by(256, byte => {
  var bytes = u64(0)
  for bit in 0..8 { bytes |= u64((byte >> bit) & 1) << (8 * bit) }
  bytes
})

fn record_of(chart: IndexedChart) -> List<u8> {
  Packed { width, height, planes, bits } = chart.stitches
  title = records.title(chart.name, chart.file, chart.line)
  var record = records.start(chart.knitting, title, records.palette_text(chart.palette))
  strips.add_header(edit record, width, height, planes, :planes)

  var at = record.size
  record.grow_by(planes * height.ceil_div(strip_height) * width + block_size, 0)
  for plane in 0..planes {
    for top in 0..height by strip_height {
      // What goes past the strip's end is overwritten by the next, or lands in the spare block.
      for x in 0..width by 8 {
        var columns = u64(0)
        for y in top..min(top + strip_height, height) {
          first = (y * planes + plane) * width + x
          columns |= spread[u8.wrap(bits.load_le64(first / 8) >> (first % 8))] << (y - top)
        }

        record.store_le64(at + x, columns)
      }

      at += width
    }
  }

  record
}
