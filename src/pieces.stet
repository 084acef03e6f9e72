// Cuts a search's hits into pieces, each of which takes about as many bytes to show.
import ./search { Hit }

// Each piece of a chart reads all of it again, so a piece may be this many times a chart's size.
const piece_to_chart_ratio = 2

// A hit, and about how many bytes each of its finds takes to show.
pub data SizedHit<Rows> { hit: Hit<Rows>, find_size: Size }

// Some of one part's hits. It starts at find number `from` of the first, and ends before find
// number `to` of the last.
pub data Piece { part: Size, first_hit: Size, last_hit: Size, from: Size, to: Size }

// Where the next piece starts.
pub data Cursor { part: Size = 0, hit: Size = 0, find: Size = 0 }

// Returns a piece of about `size` bytes, or none once all the hits have been cut.
pub fn Cursor.next<Rows>(edit self, parts: [List<SizedHit<Rows>>], size: Size) -> Piece? {
  while @hit == (try parts.get(@part)).size { self = Cursor { part: @part + 1 } }

  hits = parts[@part]
  var piece = Piece { part: @part, first_hit: @hit, last_hit: @hit, from: @find, to: @find }
  var room = max(size, piece_to_chart_ratio * hits[@hit].hit.section.size)
  while room > 0 and hits.get(@hit) is some(SizedHit { hit, find_size }) {
    count = min(hit.find_count - @find, room.ceil_div(find_size))
    room -= count * find_size
    (piece.last_hit, piece.to) = (@hit, @find + count)
    (@hit, @find) = if piece.to == hit.find_count { (@hit + 1, 0) } else { (@hit, piece.to) }
  }

  piece
}
