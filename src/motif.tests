import ./samples { drawn }

fn mirrors_of(rows: Str) -> List<Mirror> { views(drawn(rows)).map(view => view.mirror) }

test "a symmetrical motif has fewer views" {
  expect mirrors_of("#.. ###") == [:as_drawn, :left_right, :top_bottom, :both]
  expect mirrors_of(".#. ###") == [:as_drawn, :top_bottom]
  expect mirrors_of("#. ## #.") == [:as_drawn, :left_right]
  expect mirrors_of("##. .#. .##") == [:as_drawn, :left_right]
  expect mirrors_of(".#. ### .#.") == [:as_drawn]
}

test "a mirror image that only trades colors is the same view" {
  expect mirrors_of("#. .#") == [:as_drawn]
  expect mirrors_of("abc") == [:as_drawn]
  expect mirrors_of("#.. ##.") == [:as_drawn, :left_right]
}
