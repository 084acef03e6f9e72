// Grids for the tests of every module.
import random
import ./charts
import ./grid { Color, Grid }

// Makes a grid from rows such as ".#. ###".
pub fn drawn(rows: Str) -> Grid {
  (charts.parse(rows.replace(" ", "\n")) catch e { panic("{e.problem}") })[0].grid
}

pub fn random_grid(edit rng: random.Rng, width: Int, height: Int, colors: Int) -> Grid {
  Grid { width, height, stitches: List.filled_by(width * height, _ => Color(rng.below(colors))) }
}

// Favors narrow charts, and those that end near the end of a run.
pub fn random_width(edit rng: random.Rng) -> Int {
  match rng.below(4) {
    0 => 50 + rng.below(16)
    1 => 1 + rng.below(130)
    else => 1 + rng.below(10)
  }
}
