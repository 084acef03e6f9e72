// Draws the leftmost of a band's repeats, and only names the others.
import ./charts { Chart }
import ./loose { Loose }
import ./matcher { Find }
import ./motif { Mirror, Point }
import ./near
import ./report { Drawable }

// Finds in a chart are repeats of one another if they have the same look. That includes which
// stitches of the frame are off, since those are only named for the find that's drawn.
data Look { y: Size, mirror: Mirror, knitted_as: List<Char>, off: List<Point> = [] }

// Returns the positions of each look, in order of first appearance.
fn group(looks: [Look]) -> List<List<Size>> {
  var groups = List<List<Size>>(), numbers = Map<Look, Size>()
  for at, look in looks {
    number = numbers.get_or_insert(look, groups.size)
    if number == groups.size { groups.push([]) }
    groups[number].push(at)
  }

  groups
}

// Adds all the finds of some rows, which are in reading order.
pub fn show(edit out: Text, chart: Drawable, sought: Chart, finds: [Find], margin: Size) {
  anchors = Mirror.all.map(mirror => report.anchors(sought, mirror))
  looks = finds.map(find => {
    knitted_as = anchors[Int(find.mirror)].map(at => {
      Char(report.symbol_at(chart, find.x + at.x, find.y + at.y))
    })

    Look { y: find.y, mirror: find.mirror, knitted_as }
  })

  for alike in group(looks) {
    again = alike[1..].map(at => finds[at].x)
    report.show(edit out, chart, sought, finds[alike[0]], margin, again)
  }
}

// The same for a loose motif.
pub fn show_near(
  edit out: Text,
  chart: Drawable,
  sought: Loose,
  finds: [(near.Find, near.Details)],
  margin: Size,
) {
  looks = finds.map(((find, details)) => {
    Look { y: find.y, mirror: find.mirror, knitted_as: details.knitted_as, off: details.off }
  })

  for alike in group(looks) {
    (first, details) = finds[alike[0]]
    again = alike[1..].map(at => finds[at].0.x)
    report.show_near(edit out, chart, sought, first, details, margin, again)
  }
}
