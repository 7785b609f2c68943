import math { pi }
import ../algebra/dense
import ../game/mysteries { Mystery }
import ./drum { Drum }
import ./outline { Outline }
import ./point { Point }
import ./shapes { comb, flower, hotel, jagged_outline, rectangle }

fn pitches(outline: Outline) -> List<Int> { modes_of(Skin.inside(outline)).map(mode => mode.pitch) }

test "a circle has the tones that Bessel's functions give" {
  zeros = [2.404826, 3.831706, 3.831706, 5.135622, 5.135622, 5.520078]
  radius_in_cells = 12.0
  for i, found in pitches(Outline.circle(300.0)) {
    exact = pitch.nearest_to(hertz_per_wavenumber * zeros[i] / radius_in_cells)

    // A coarse grid makes every tone a little flat.
    expect exact - 15 <= found <= exact
  }
}

test "a rectangle on the grid has exactly the tones of the grid's own formula" {
  (columns, rows) = each((20, 13), (16, 16), (36, 3), (4, 30), (36, 36))
  var exact = List<Int>()
  for across in 1..columns {
    for down in 1..rows {
      value = 4.0
        - 2.0 * (pi * F64(across) / F64(columns)).cos()
        - 2.0 * (pi * F64(down) / F64(rows)).cos()
      exact.push(pitch.nearest_to(hertz_per_wavenumber * value.sqrt()))
    }
  }

  expect pitches(rectangle(50, 50, columns * 25, rows * 25)) == exact.sorted()[..6]
}

test "every tone falls smoothly as the rim moves out past a line of the grid" {
  var before = pitches(Outline.circle(296.0))
  for radius in 297..=304 {
    after = pitches(Outline.circle(F64(radius)))

    // A drum that's larger by 1 part in 300 is lower by 5.8 cents.
    for i in 0..mode_count { expect 4 <= before[i] - after[i] <= 8 }
    before = after
  }
}

test "a rectangle's second mode is one whole wave along its length" {
  surface = modes_of(Skin.inside(rectangle(100, 100, 600, 400)))[1].surface
  expect surface.height_at(Point(250.0, 300.0)).is_near(1.0, 0.001)
  expect surface.height_at(Point(400.0, 300.0)).is_near(0.0, 0.001)
  expect surface.height_at(Point(550.0, 200.0)).is_near(-0.707, 0.001)
  expect surface.height_at(Point(800.0, 300.0)) == 0.0
}

// The six lowest tones of the drum's net, found the slow way and not rounded.
fn true_pitches(drum: Drum) -> List<F64> {
  skin = Skin.inside(drum.outline).without_scraps()
  var matrix = skin.knots.map(_ => List.filled(skin.knots.size, 0.0))
  for i, knot in skin.knots { matrix[i][i] = knot.stiffness() }
  for thread in skin.threads {
    matrix[thread.from][thread.to] = -1.0
    matrix[thread.to][thread.from] = -1.0
  }

  dense.smallest_eigenvalues(matrix, 6)
    .map(value => 6900.0 + 1200.0 * (hertz_per_wavenumber * value.sqrt() / 440.0).log2())
}

// Rounding accounts for half a cent, and the solver's tolerance for a fiftieth.
fn expect_true_pitches(drum: Drum) {
  for i, exact in true_pitches(drum) { expect F64(drum.modes[i].pitch).is_near(exact, 0.52) }
}

test "every mystery has its net's true tones" {
  set_time_limit(120s)
  expect_true_pitches(Mystery.all[each(0..8)].drum())
}

test "a flower of twelve petals and a comb have their true tones, though those lie close" {
  set_time_limit(120s)
  expect_true_pitches(Drum.of(each(flower(12), comb(50, List.filled(17, 290)))))
}

test "one room's lower tone isn't lost among those of 127 others" {
  set_time_limit(120s)
  expect_true_pitches(Drum.of(each(hotel(7, 1), hotel(62, 1), hotel(116, 3))))
}

test "any comb has its true tones" (extra_lengths: [u8; 17], length: u8) {
  set_time_limit(120s)
  expect_true_pitches(
    Drum.of(comb(50, extra_lengths.map(extra => 70 + Int(length) / 2 + extra % 4)))
  )
}

test "a jagged drum has its true tones" (seed: u64) {
  set_time_limit(120s)
  expect_true_pitches(Drum.of(jagged_outline(seed, 14)) catch _ { return })
}
