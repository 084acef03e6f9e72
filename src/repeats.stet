// Draws the leftmost of a band's repeats, and only names the others.
import ./motif { Mirror, Point }
import ./report { Description, Drawable, Shape }

// Finds in a chart are repeats of one another if they have the same look. That includes which
// stitches of the frame are off, since those are only named for the find that's drawn.
data Look { y: Size, mirror: Mirror, knitted_as: [Char], off: [Point] }

fn look_of(find: Description) -> Look {
  Look { y: find.y, mirror: find.mirror, knitted_as: find.knitted_as, off: find.off }
}

// Returns the positions of the finds that have each look, in order of first appearance.
fn group(finds: [Description]) -> List<List<Size>> {
  // Each find is in one group, once, and there's nothing else in them.
  claim every at in 0..finds.size { result.sum(alike => alike.count(each => each == at)) == 1 }
  claim are_groups(result, finds, finds.size)

  var groups = List<List<Size>>(), numbers = Map<Look, Size>()
  for at, find in finds {
    invariant are_groups(groups, finds, at)
    invariant every n, alike in groups { numbers.get(look_of(finds[alike[0]])) == n }
    invariant every key, n in numbers { n < groups.size and look_of(finds[groups[n][0]]) == key }
    invariant every i in 0..finds.size {
      groups.sum(alike => alike.count(each => each == i)) == Int(i < at)
    }

    number = numbers.get_or_insert(look_of(find), groups.size)
    if number == groups.size { groups.push([]) }
    groups[number].push(at)
  }

  groups
}

spec fn are_repeats(a: Description, b: Description) -> Bool {
  a.y == b.y and a.mirror == b.mirror and a.knitted_as == b.knitted_as and a.off == b.off
}

// Whether each group has some of the first `count` positions, in order, and those are repeats of
// one another and of no other group's. The groups are in the order of their first positions.
spec fn are_groups(groups: [List<Size>], finds: [Description], count: Int) -> Bool {
  count <= finds.size
    and (every alike in groups {
      alike.size > 0
        and (every at in alike { at < count })
        and (every at in alike { are_repeats(finds[at], finds[alike[0]]) })
        and every i in 1..alike.size { alike[i - 1] < alike[i] }
    })
    and every n, alike in groups {
      every earlier in groups[..n] {
        earlier[0] < alike[0] and not are_repeats(finds[earlier[0]], finds[alike[0]])
      }
    }
}

// Adds all the finds of some rows, which are in reading order.
pub fn show(edit out: Text, chart: Drawable, shape: Shape, finds: [Description], margin: Size) {
  for alike in group(finds) {
    again = alike[1..].map(at => finds[at].x)
    report.show(edit out, chart, shape, finds[alike[0]], margin, again)
  }
}
