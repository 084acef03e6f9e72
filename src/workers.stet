// Shares an answer's pieces among the cores, if there's enough to paint, and prints them in order.
import cores
import io
import ./easel { Easel }
import ./finders { Finder }
import ./index { Index }
import ./pieces { Cursor, SizedHit }

// These count bytes of pictures. Only tests change them.
pub data Sizes {
  piece: Size = 128 * 1024,  // About how many are made and printed at a time.
  // With fewer, one core is done before the others have started.
  for_cores: Size = 4 * 1024 * 1024,
}

// Reading a chart again takes about as long as painting this many bytes.
const bytes_per_chart_read = 12 * 1024

// Each core paints on a copy of the blank easel.
pub fn print_pieces<F: Finder>(
  index: Index,
  parts: [List<SizedHit<F.Rows>>],
  blank: Easel<F>,
  sizes: Sizes,
) {
  var work = 0.0
  for part in parts {
    for SizedHit { hit, find_size } in part {
      work += F64(hit.find_count) * F64(find_size) + F64(bytes_per_chart_read)
    }
  }

  if work < F64(sizes.for_cores) {
    var cursor = Cursor {}, easel = copy blank
    while cursor.next(parts, sizes.piece) is some(piece) {
      easel.paint(index, parts, piece)
      print(easel.canvas.text())
    }

    return
  }

  with Spares<Easel<F>> = Rack<Easel<F>> {} {
    _ = cores.fold_stream(
      Cursor {},
      (edit cursor) => cursor.next(parts, sizes.piece),
      :in_order,
      0,
      piece => {
        var easel = Spares<Easel<F>>.borrow() else copy blank
        easel.paint(index, parts, piece)
        easel
      },
      (edit _, take easel) => {
        print(easel.canvas.text())
        Spares<Easel<F>>.give_back(easel)
      },
    )
  }
}

fn print(text: [u8]) { io.with_stdout(add => add(text)) }

// The easels that aren't in use. New memory costs more than painting it does.
port Spares<T: Owned> {
  borrow() -> T?
  give_back(take spare: T)
}

locked type Rack<T: Owned> { spares: List<T> = [] }

Rack<T> is Spares<T> {
  fn borrow(edit self) -> T? { @spares.pop() }
  fn give_back(edit self, take spare: T) { @spares.push(spare) }
}
