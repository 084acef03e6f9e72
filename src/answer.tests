import random
import system { FakeDisk, FakeStdout }
import ./charts { Knitting }
import ./model { NearPlace }
import ./motif { Mirror, Point }
import ./report { Description, Shape }
import ./samples {
  any_chart, chart_of, charted, half_remembered, index_of_charts, random_piece, stored,
}
import ./sections { Unreadable }

with Fs, Disk, FileInfo, FileControl = FakeDisk.new(), Stdout, Console = FakeStdout.new()

const full: Form = :pictures(Pictures { margin: 1 })
const brief: Form = :pictures(Pictures { margin: 1, is_brief: true })

// A motif, and the model's places for it in each of some charts.
data Question { wanted: Wanted, places: List<List<NearPlace>> }

fn exact(motif: Chart, all: [Chart]) -> Question {
  places = all.map(chart => {
    model.places(motif.grid, chart.grid, chart.knitting is :round)
      .map(place => model.colored(motif, chart, place))
  })

  Question { wanted: :exact(motif), places }
}

fn loosely(drawn: Chart, max_off: Int, all: [Chart]) -> Question {
  motif = Loose.of(drawn, '?', max_off) else panic("it has a stitch that isn't marked")
  places = all.map(chart => model.near_places(drawn, '?', max_off, chart))
  Question { wanted: :loose(motif), places }
}

// Returns what's printed, by the model's places and the plain report.
fn modeled(all: [Chart], question: Question, form: Form) -> Text {
  shape = match question.wanted {
    :exact(motif) => Shape.of(motif)
    :loose(motif) => Shape.of_loose(motif)
  }

  var text = "", chart_count = 0, find_count = 0
  for least_off in 0..=9 {
    for number, places in question.places {
      if places.map(place => place.off.size).min() != least_off { continue }
      chart_count += 1
      find_count += places.size

      chart = stored(all[number])
      text.add(report.heading(chart.open(), places.size, least_off))
      :pictures(pictures) = form else continue
      for place in places {
        again = if pictures.is_brief { model.again(place, places) else continue } else { [] }
        report.show(edit text, chart.drawable(), shape, described(place), pictures.margin, again)
      }
    }
  }

  text + "{find_count.with_noun("find", "finds")} in {chart_count} of {all.size} charts.\n"
}

fn described(place: NearPlace) -> Description {
  Description {
    x: place.x,
    y: place.y,
    mirror: Mirror.all[place.mirror],
    knitted_as: place.knitted_as,
    off: place.off.map(((x, y)) => Point { x, y }),
  }
}

// Makes some charts, has `ask` cut a motif from one, and prints its answer in each form.
fn check_answers(
  seed: u64,
  on_cores: Bool,
  chart_count: Size,
  symbols: Str,
  forms: [Form],
  ask: fn(edit random.Rng, Chart, [Chart]) -> Question,
) {
  var rng = random.new(seed)
  all = List.filled_by(chart_count, number => {
    chart = charted(any_chart(edit rng), Knitting.all[rng.below(2)], symbols)
    Chart { ..chart, name: "Chart {number}" }
  })

  source = all[rng.below(chart_count)]
  (index, question) = (index_of_charts(all), ask(edit rng, source, all))
  sizes = Sizes {
    piece: [1, 1000, 100_000][rng.below(3)],
    for_cores: if on_cores { 0 } else { 1 << 40 },
  }

  for form in forms { _ = print(index, question.wanted, form, sizes) }
  expect Stdout.out.utf8() == forms.map(form => modeled(all, question, form)).join("")
}

test "the answer is the model's, however it's cut into pieces" (seed: u64, on_cores: Bool) {
  check_answers(seed, on_cores, 3, ".#ox+", [full, :list], (edit rng, source, all) => {
    exact(charted(random_piece(edit rng, source.grid, 7), :flat, "abcdefgh"), all)
  })
}

test "a brief answer is the model's, however it's cut" (seed: u64, on_cores: Bool) {
  check_answers(seed, on_cores, 3, "x.ä#o", [brief], (edit rng, source, all) => {
    exact(charted(random_piece(edit rng, source.grid, 4), :flat, "abcdefgh"), all)
  })
}

test "a loose motif's answer is the model's, however it's cut" (seed: u64, on_cores: Bool) {
  check_answers(seed, on_cores, 3, "x.ä#o", [full, :list], (edit rng, source, all) => {
    loosely(half_remembered(edit rng, source.grid, 5), rng.below(4), all)
  })
}

test "a loose motif's brief answer is the model's, however it's cut" (seed: u64, on_cores: Bool) {
  check_answers(seed, on_cores, 2, "x.ä#o", [brief], (edit rng, source, all) => {
    loosely(half_remembered(edit rng, source.grid, 4), rng.below(4), all)
  })
}

test "charts that are as close stay in order, from one shelf to the next" {
  all = List.filled_by(12, number => {
    rows = ["abbc", "abcd", "abbb", "aaaa"][number % 4]
    charts.parse("flat: {number} {"Long ".repeat(5000)}\n{rows}")[0]
  })

  (index, question) = (index_of_charts(all), loosely(chart_of("#..."), 2, all))
  expect index.shelves.size > 2
  form = each(Form.pictures(Pictures { margin: 0 }), Form.list)
  _ = print(index, question.wanted, form)
  expect Stdout.out.utf8() == modeled(all, question, form)
}

test "nothing is printed if the last chart is damaged" {
  chart = charts.parse("flat: {"Long ".repeat(5000)}\nab")[0]
  expect index_of_charts(List.filled(6, chart) + [Chart { ..chart, name: "Last" }]).shelves.size > 1
  var file = io.read("index")
  file[try file.find_bytes("Last")] ^= 1
  io.save("index", file)

  opened = index.open("index")
  for wanted in [Wanted.exact(chart), :loose(try Loose.of(chart, none, 1))] {
    for form in [full, brief, :list] {
      expect print(opened, wanted, form, Sizes { piece: 1 }) fails Unreadable.damaged
    }
  }

  expect Stdout.out.is_empty()
}
