import random
import system { FakeDisk, FakeStdout }
import ./charts { Knitting }
import ./loose { OffCount }
import ./matcher { Find }
import ./model
import ./motif { Mirror, Point }
import ./samples { any_chart, charted, half_remembered, index_of_charts, random_piece, stored }
import ./report { Drawable }
import ./sections { Unreadable }
import ./near

with Fs, Disk, FileInfo, FileControl = FakeDisk.new(), Stdout, Console = FakeStdout.new()

// Returns what's printed, by the model's finds and the plain report. With no margin, it's the list.
fn modeled(all: [Chart], motif: Chart, margin: Size?, is_brief: Bool = false) -> Text {
  var text = "", chart_count = 0, find_count = 0
  for chart in all {
    places = model.places(motif.grid, chart.grid, chart.knitting is :round)
    if places.is_empty() { continue }
    chart_count += 1
    find_count += places.size

    record = stored(chart).open()
    text.add(report.heading(record, places.size, 0))
    colored = places.map(place => model.colored(motif, chart, place))
    for place in colored {
      find = Find { x: place.x, y: place.y, mirror: Mirror.all[place.mirror] }
      again = if is_brief { model.again(place, colored) else continue } else { [] }
      drawable = Drawable.of(record)
      described = report.describe(drawable, motif, [find])[0]
      report.show(edit text, drawable, report.Shape.of(motif), described, margin else break, again)
    }
  }

  text + "{find_count.with_noun("find", "finds")} in {chart_count} of {all.size} charts.\n"
}

test "the answer is the model's, however it's cut into pieces" (seed: u64, on_cores: Bool) {
  var rng = random.new(seed)
  all = List.filled_by(3, _ => charted(any_chart(edit rng), Knitting.all[rng.below(2)], ".#ox+"))
  motif = charted(random_piece(edit rng, all[rng.below(3)].grid, 7), :flat, "abcdefgh")
  index = index_of_charts(all)
  sizes = Sizes {
    piece: [1, 1000, 100_000][rng.below(3)],
    for_cores: if on_cores { 0 } else { 1 << 40 },
  }

  _ = print(index, :exact(motif), :pictures(Pictures { margin: 1 }), sizes)
  _ = print(index, :exact(motif), :list)
  expect Stdout.out.utf8() == modeled(all, motif, 1) + modeled(all, motif, none)
}

test "a brief answer is the model's, however it's cut" (seed: u64, on_cores: Bool) {
  var rng = random.new(seed)
  all = List.filled_by(3, _ => charted(any_chart(edit rng), Knitting.all[rng.below(2)], "x.ä#o"))
  motif = charted(random_piece(edit rng, all[rng.below(3)].grid, 4), :flat, "abcdefgh")
  sizes = Sizes {
    piece: [1, 1000, 100_000][rng.below(3)],
    for_cores: if on_cores { 0 } else { 1 << 40 },
  }

  _ = print(
    index_of_charts(all),
    :exact(motif),
    :pictures(Pictures { margin: 1, is_brief: true }),
    sizes,
  )
  expect Stdout.out.utf8() == modeled(all, motif, 1, is_brief: true)
}

// The same for a loose motif.
fn modeled_near(
  all: [Chart],
  drawn: Chart,
  max_off: OffCount,
  margin: Size?,
  is_brief: Bool = false,
) -> Text {
  motif = Loose.of(drawn, '?', max_off) else panic("it has a stitch that isn't marked")
  places_in = all.map(chart => model.near_places(drawn, '?', max_off, chart))
  var text = "", chart_count = 0, find_count = 0
  for least_off in 0..=max_off {
    for number, places in places_in {
      if places.map(place => place.off.size).min() != least_off { continue }
      chart_count += 1
      find_count += places.size

      record = stored(all[number]).open()
      text.add(report.heading(record, places.size, least_off))
      for place in places {
        off = place.off.map(((x, y)) => Point { x, y })
        find = near.Find { x: place.x, y: place.y, mirror: Mirror.all[place.mirror], off: off.size }
        details = near.Details { knitted_as: place.knitted_as, off }
        again = if is_brief { model.again(place, places) else continue } else { [] }
        chart = Drawable.of(record)
        described = report.Description.of_near(find, details, 0)
        report.show(
          edit text,
          chart,
          report.Shape.of_loose(motif),
          described,
          margin else break,
          again,
        )
      }
    }
  }

  text + "{find_count.with_noun("find", "finds")} in {chart_count} of {all.size} charts.\n"
}

test "a loose motif's answer is the model's, however it's cut" (seed: u64, on_cores: Bool) {
  var rng = random.new(seed)
  all = List.filled_by(3, number => {
    chart = charted(any_chart(edit rng), Knitting.all[rng.below(2)], "x.ä#o")
    Chart { ..chart, name: "Chart {number}" }
  })

  (drawn, max_off) = (half_remembered(edit rng, all[rng.below(3)].grid, 5), rng.below(4))
  (index, motif) = (index_of_charts(all), try Loose.of(drawn, '?', max_off))
  sizes = Sizes {
    piece: [1, 1000, 100_000][rng.below(3)],
    for_cores: if on_cores { 0 } else { 1 << 40 },
  }

  _ = print(index, :loose(motif), :pictures(Pictures { margin: 1 }), sizes)
  _ = print(index, :loose(motif), :list)
  expect Stdout.out.utf8()
    == modeled_near(all, drawn, max_off, 1) + modeled_near(all, drawn, max_off, none)
}

test "a loose motif's brief answer is the model's, however it's cut" (seed: u64, on_cores: Bool) {
  var rng = random.new(seed)
  all = List.filled_by(2, _ => charted(any_chart(edit rng), Knitting.all[rng.below(2)], "x.ä#o"))
  (drawn, max_off) = (half_remembered(edit rng, all[rng.below(2)].grid, 4), rng.below(4))
  (index, motif) = (index_of_charts(all), try Loose.of(drawn, '?', max_off))
  sizes = Sizes {
    piece: [1, 1000, 100_000][rng.below(3)],
    for_cores: if on_cores { 0 } else { 1 << 40 },
  }

  _ = print(index, :loose(motif), :pictures(Pictures { margin: 1, is_brief: true }), sizes)
  expect Stdout.out.utf8() == modeled_near(all, drawn, max_off, 1, is_brief: true)
}

test "charts that are as close stay in order, from one shelf to the next" {
  all = List.filled_by(12, number => {
    rows = ["abbc", "abcd", "abbb", "aaaa"][number % 4]
    charts.parse("flat: {number} {"Long ".repeat(5000)}\n{rows}")[0]
  })

  (index, drawn) = (index_of_charts(all), charts.parse("#...")[0])
  expect index.shelves.size > 2
  _ = print(index, :loose(try Loose.of(drawn, none, 2)), :pictures(Pictures { margin: 0 }))
  expect Stdout.out.utf8() == modeled_near(all, drawn, 2, 0)
}

test "nothing is printed if the last chart is damaged" {
  chart = charts.parse("flat: {"Long ".repeat(5000)}\nab")[0]
  expect index_of_charts(List.filled(6, chart) + [Chart { ..chart, name: "Last" }]).shelves.size > 1
  var file = io.read("index")
  file[try file.find_bytes("Last")] ^= 1
  io.save("index", file)

  opened = index.open("index")
  expect print(opened, :exact(chart), :pictures(Pictures { margin: 1 }), Sizes {
    piece: 1,
  }) fails Unreadable.damaged

  expect print(opened, :exact(chart), :pictures(Pictures { margin: 1, is_brief: true }), Sizes {
    piece: 1,
  }) fails Unreadable.damaged

  expect print(opened, :exact(chart), :list) fails Unreadable.damaged

  motif = try Loose.of(chart, none, 1)
  expect print(opened, :loose(motif), :pictures(Pictures { margin: 1 }), Sizes {
    piece: 1,
  }) fails Unreadable.damaged

  expect print(opened, :loose(motif), :pictures(Pictures { margin: 1, is_brief: true }), Sizes {
    piece: 1,
  }) fails Unreadable.damaged

  expect print(opened, :loose(motif), :list) fails Unreadable.damaged
  expect Stdout.out.is_empty()
}
