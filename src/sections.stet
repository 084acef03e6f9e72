// A file of checksummed sections that refer to each other, so that a reader can fetch and check
// just the ones that it needs.
//
//   the signature
//   the sections, one after another
//   the root section's size in 8 bytes, and its CRC-32C in 4, lowest byte first
//
// The root is the last section.
import crc
import io

const signature = "knitting motif index\n"
const trailer_size = 12

pub data Section { at: Size, size: Size, checksum: u32 }

pub type Unreadable = not_an_index | damaged

Unreadable is Shown {
  fn text(self) -> Text {
    match self {
      :not_an_index => "this isn't a motif index"
      :damaged => "the index is damaged, so make it again"
    }
  }
}

// Where the next section goes. The bytes themselves are passed to `output`.
pub type Writer { size: Size }

pub fn start(output: fn([u8]) fails io.Error) -> Writer {
  output(signature)
  Writer { size: signature.size }
}

pub fn Writer.add(edit self, contents: [u8], output: fn([u8]) fails io.Error) -> Section {
  output(contents)
  section = Section { at: @size, size: contents.size, checksum: crc.crc32c(0, contents) }
  @size += contents.size
  section
}

pub fn Writer.finish(edit self, root: [u8], output: fn([u8]) fails io.Error) {
  section = @add(root, output)
  output(u64(section.size).le_bytes())
  output(section.checksum.le_bytes())
}

pub type Reader { file: io.File, size: Size }

pub fn open(path: Path) -> Reader {
  file = io.open(path)
  if not has_signature(file) { fail Unreadable.not_an_index }
  size = file.size()
  Reader { file, size }
}

pub fn has_signature(file: io.File) -> Bool {
  file.read_exact(0, signature.size) is some(start) and start == signature.bytes
}

pub fn Reader.root(self) -> List<u8> {
  end = Size.of(@size - trailer_size) else fail Unreadable.damaged
  trailer = @file.read_exact(end, trailer_size) else fail Unreadable.damaged
  size = Size.of(trailer.load_le64(0)) else fail Unreadable.damaged
  at = Size.of(end - size) else fail Unreadable.damaged
  @read(Section { at, size, checksum: trailer.load_le32(8) })
}

pub fn Reader.read(self, section: Section) -> List<u8> {
  claim if succeeds {
    result.size == section.size and crc.crc32c(0, result) == section.checksum
  }

  // The size is checked first, so that a wrong one can't use up the memory.
  if section.at + section.size > @size { fail Unreadable.damaged }
  contents = @file.read_exact(section.at, section.size) else fail Unreadable.damaged
  if crc.crc32c(0, contents) != section.checksum { fail Unreadable.damaged }
  contents
}
