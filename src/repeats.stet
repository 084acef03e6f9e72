// Draws the leftmost of a band's repeats, and only names the others.
import ./charts { Symbol }
import ./motif { Mirror, Point }
import ./report { Description, Drawable }

// Finds in a chart are repeats of one another if they have the same look. That includes which
// stitches of the frame are off, since those are only named for the find that's drawn.
data Look { y: Size, mirror: Mirror, knitted_as: [Char], off: [Point] }

// Returns the positions of each look, in order of first appearance.
fn group(looks: [Look]) -> List<List<Size>> {
  // Each find is in one group, once, and there's nothing else in them.
  claim every at in 0..looks.size { result.sum(alike => alike.count(each => each == at)) == 1 }
  claim are_groups(result, looks, looks.size)

  var groups = List<List<Size>>(), numbers = Map<Look, Size>()
  for at, look in looks {
    invariant are_groups(groups, looks, at)
    invariant every n, alike in groups { numbers.get(looks[alike[0]]) == n }
    invariant every key, n in numbers { n < groups.size and looks[groups[n][0]] == key }
    invariant every i in 0..looks.size {
      groups.sum(alike => alike.count(each => each == i)) == Int(i < at)
    }

    number = numbers.get_or_insert(look, groups.size)
    if number == groups.size { groups.push([]) }
    groups[number].push(at)
  }

  groups
}

// Whether each group has some of the first `count` positions, in order, and they have one look that
// no other group has. The groups are in the order of their first positions.
spec fn are_groups(groups: [List<Size>], looks: [Look], count: Int) -> Bool {
  count <= looks.size
    and (every alike in groups {
      alike.size > 0
        and (every at in alike { at < count })
        and (every at in alike { looks[at] == looks[alike[0]] })
        and every i in 1..alike.size { alike[i - 1] < alike[i] }
    })
    and every n, alike in groups {
      every earlier in groups[..n] {
        earlier[0] < alike[0] and looks[earlier[0]] != looks[alike[0]]
      }
    }
}

// Adds all the finds of some rows, which are in reading order. `palette` is the motif's.
pub fn show(
  edit out: Text,
  chart: Drawable,
  palette: [Symbol],
  finds: [Description],
  margin: Size,
) {
  looks = finds.map(find => {
    Look { y: find.frame.y, mirror: find.mirror, knitted_as: find.knitted_as, off: find.off }
  })

  for alike in group(looks) {
    again = alike[1..].map(at => finds[at].frame.x)
    report.show(edit out, chart, palette, finds[alike[0]], margin, again)
  }
}
