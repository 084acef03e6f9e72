import random
import system { FakeDisk, FakeStdout }
import ./charts { Knitting }
import ./model
import ./motif { Mirror }
import ./report
import ./samples { any_chart, charted, index_of_charts, random_piece }
import ./sections { Unreadable }

with Fs, Disk, FileInfo, FileControl = FakeDisk.new(), Stdout, Console = FakeStdout.new()

// Returns what's printed, by the model's finds and the plain report. With no margin, it's the list.
fn modeled(all: [Chart], motif: Chart, margin: Size?) -> Text {
  var text = "", chart_count = 0, find_count = 0
  for chart in all {
    places = model.places(motif.grid, chart.grid, chart.knitting is :round)
    if places.is_empty() { continue }
    chart_count += 1
    find_count += places.size

    bytes = records.pack(chart, "sample")
    record = records.open(bytes) else panic("it was just packed")
    text.add(report.heading(record, places.size))
    for (x, y, mirror) in places {
      find = Find { x, y, mirror: Mirror.all[mirror] }
      report.show(edit text, report.Drawable.of(record), motif, find, margin else break)
    }
  }

  text + "{find_count.with_noun("find", "finds")} in {chart_count} of {all.size} charts.\n"
}

test "the answer is the model's, however it's cut into pieces" (seed: u64, on_cores: Bool) {
  var rng = random.new(seed)
  all = List.filled_by(3, _ => charted(any_chart(edit rng), Knitting.all[rng.below(2)], ".#ox+"))
  motif = charted(random_piece(edit rng, all[rng.below(3)].grid, 7), :flat, "abcdefgh")
  index = index_of_charts(all)
  sizes = Sizes {
    piece: [1, 1000, 100_000][rng.below(3)],
    for_cores: if on_cores { 0 } else { 1 << 40 },
  }

  _ = show(index, motif, 1, sizes)
  _ = list(index, motif)
  expect Stdout.out.utf8() == modeled(all, motif, 1) + modeled(all, motif, none)
}

test "nothing is printed if the last chart is damaged" {
  chart = charts.parse("flat: {"Long ".repeat(5000)}\nab")[0]
  expect index_of_charts(List.filled(6, chart) + [Chart { ..chart, name: "Last" }]).shelves.size > 1
  var file = io.read("index")
  file[try file.find_bytes("Last")] ^= 1
  io.save("index", file)

  opened = index.open("index")
  expect show(opened, chart, 1, Sizes { piece: 1 }) fails Unreadable.damaged
  expect list(opened, chart) fails Unreadable.damaged
  expect Stdout.out.is_empty()
}
