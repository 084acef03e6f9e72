import ./samples { chart_of }

// Returns the motif's rows, with an underscore for each stitch that's marked.
fn trimmed(rows: Str, mark: Symbol?) -> Text? {
  motif = try Loose.of(chart_of(rows), mark, 0)
  var symbols: List<List<Text>> = List.filled(motif.height, List.filled(motif.width, "_"))
  for stitch in motif.stitches {
    symbols[stitch.y][stitch.x] = "{motif.palette[stitch.color]}"
  }

  symbols.map(row => row.join("")).join(" ")
}

test trimmed {
  "?.# #?.", '?'             => "_.# #_."
  "?.# #?.", '#'             => "?._ _?."
  "?.# #?.", 'x'             => "?.# #?."
  "?.# #?.", none            => "?.# #?."
  "???? ??a? ?b?? ????", '?' => "_a b_"
  "a?b ??? ??c", '?'         => "a_b ___ __c"  // Only outer rows and columns are dropped.
  "??? ?a? ???", '?'         => "a"
  "?? ??", '?'               => none
}

expect Loose.of(chart_of("b?a"), '?', 0)?.palette == ['b', 'a']
