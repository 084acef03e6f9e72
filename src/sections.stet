// A file of checksummed sections that refer to each other, so that a reader can fetch and check
// just the ones that it needs.
//
//   the signature
//   the sections, one after another
//   the root section's size in 8 bytes, and its CRC-32C in 4, lowest byte first
//
// The root is the last section.
import crc
import io
import ./blocks { block_size }

const signature = "knitting motif index\n"
const trailer_size = 12

// Sections are fetched together if there's no more than this between them, since a call to the
// system costs about as much as copying it.
const max_gap = 4 * 1024

// And if they end within this of the first one's start, so that they stay in the cache.
const max_span = 96 * 1024

pub data Section { at: Size, size: Size, checksum: u32 }

// A part of a section that's written in several places.
pub data Piece { at: Size, size: Size }

pub type Unreadable = not_an_index | damaged

Unreadable is Shown {
  fn text(self) -> Text {
    match self {
      :not_an_index => "this isn't a motif index"
      :damaged => "the index is damaged, so make it again"
    }
  }
}

// Where the next section goes. The bytes themselves are passed to `output`.
pub type Writer { pub readonly size: Size }

pub fn start(output: fn([u8]) fails io.Error) -> Writer {
  output(signature)
  Writer { size: signature.size }
}

pub fn Writer.add(edit self, contents: [u8], output: fn([u8]) fails io.Error) -> Section {
  output(contents)
  section = Section { at: @size, size: contents.size, checksum: crc.crc32c(0, contents) }
  @size += contents.size
  section
}

// The caller keeps the checksum of all the pieces.
pub inline fn Writer.add_piece(edit self, contents: [u8], output: fn([u8]) fails io.Error) {
  output(contents)
  @size += contents.size
}

pub fn Writer.finish(edit self, root: [u8], output: fn([u8]) fails io.Error) {
  section = @add(root, output)
  output(u64(section.size).le_bytes())
  output(section.checksum.le_bytes())
}

pub type Reader { source: Source, pub readonly size: Size }
type Source = file(io.File) | memory(List<u8>)

pub fn open(path: Path) -> Reader {
  file = io.open(path)
  if not has_signature(file) { fail Unreadable.not_an_index }
  size = file.size()
  Reader { source: :file(file), size }
}

pub fn of_bytes(take bytes: List<u8>) -> Reader {
  size = bytes.size
  Reader { source: :memory(bytes), size }
}

// Whether a file is an index, though perhaps a damaged one. Someone's text may start with the
// signature too, but it has no bytes below a tab, and an index has those from its start to its end.
pub fn is_index(file: io.File) -> Bool {
  if not has_signature(file) { return false }

  var reader = file.reader()
  while reader.next() is some(chunk) {
    if chunk.any(byte => byte < '\t') { return true }
  }

  false
}

fn has_signature(file: io.File) -> Bool {
  file.read_exact(0, signature.size) is some(start) and start == signature.bytes
}

pub fn Reader.root(self) -> List<u8> {
  end = Size.of(@size - trailer_size) else fail Unreadable.damaged
  trailer = @fetch(end, trailer_size)
  size = Size.of(trailer.load_le64(0)) else fail Unreadable.damaged
  at = Size.of(end - size) else fail Unreadable.damaged
  @read(Section { at, size, checksum: trailer.load_le32(8) })
}

pub fn Reader.read(self, section: Section) -> List<u8> {
  claim if succeeds {
    result.size == section.size and crc.crc32c(0, result) == section.checksum
  }

  @read_pieces([Piece { at: section.at, size: section.size }], section.checksum)
}

pub fn Reader.read_pieces(self, pieces: [Piece], checksum: u32) -> List<u8> {
  claim if succeeds {
    crc.crc32c(0, result) == checksum and (if pieces.size == 1 { result.size == pieces[0].size })
  }

  var contents = List<u8>()
  for piece in pieces {
    // The size is checked first, so that a wrong one can't use up the memory.
    if max(piece.at, contents.size) + piece.size > @size { fail Unreadable.damaged }
    fetched = @fetch(piece.at, piece.size)
    if contents.is_empty() { contents = fetched } else { contents.extend(fetched) }
  }

  if crc.crc32c(0, contents) != checksum { fail Unreadable.damaged }
  contents
}

// A section's contents, followed by a spare block.
pub type Checked { pub readonly section: Section, pub readonly bytes: [u8] }
  // They have the size and the checksum that the section was saved with.
  claim @bytes.size == @section.size + block_size
  claim crc.crc32c(0, @bytes[..@section.size]) == @section.checksum

// Calls `visit` with each item and the contents of its section. It's quickest if the sections are
// in order.
pub inline fn Reader.read_each<T: Any, E>(
  self,
  items: [T],
  section_of: readonly fn(T) -> Section,
  visit: fn(T, Checked) fails E | Unreadable | io.Error,
) {
  var from = 0
  while from < items.size {
    start = section_of(items[from]).at
    var end = start + section_of(items[from]).size, to = from + 1
    while items.get(to) is some(item) {
      next = section_of(item)
      if next.at < start or next.at - end > max_gap { break }
      if next.at + next.size > max(end, start + max_span) { break }
      end = max(end, next.at + next.size)
      to += 1
    }

    if end > @size { fail Unreadable.damaged }
    var buffer = @fetch(start, min(end + block_size, @size) - start)
    buffer.grow_to(end - start + block_size, 0)
    for item in items[from..to] {
      section = section_of(item)
      contents = buffer[section.at - start..][..section.size + block_size]
      if crc.crc32c(0, contents[..section.size]) != section.checksum { fail Unreadable.damaged }
      visit(item, Checked { section, bytes: contents })
    }

    from = to
  }
}

fn Reader.fetch(self, at: Size, size: Int) -> List<u8> {
  claim if succeeds { result.size == size }

  match @source {
    :file(file) => file.read_exact(at, size) else fail Unreadable.damaged
    :memory(bytes) => copy (bytes.slice(at, at + size) else fail Unreadable.damaged)
  }
}
