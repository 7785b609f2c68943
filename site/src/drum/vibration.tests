import math { pi }
import ./outline { Outline }
import ./point { Point }
import ./shapes { rectangle }

fn pitches(outline: Outline) -> List<Int> { modes_of(Skin.inside(outline)).map(mode => mode.pitch) }

test "a circle has the tones that Bessel's functions give" {
  zeros = [2.404826, 3.831706, 3.831706, 5.135622, 5.135622, 5.520078]
  radius_in_cells = 12.0
  for i, found in pitches(Outline.circle(300.0)) {
    exact = pitch.nearest_to(hertz_per_wavenumber * zeros[i] / radius_in_cells)

    // A coarse grid makes every tone a little flat.
    expect exact - 15 <= found <= exact
  }
}

test "a rectangle on the grid has exactly the tones of the grid's own formula" {
  (columns, rows) = each((20, 13), (16, 16), (36, 3), (4, 30), (36, 36))
  var exact = List<Int>()
  for across in 1..columns {
    for down in 1..rows {
      value = 4.0
        - 2.0 * (pi * F64(across) / F64(columns)).cos()
        - 2.0 * (pi * F64(down) / F64(rows)).cos()
      exact.push(pitch.nearest_to(hertz_per_wavenumber * value.sqrt()))
    }
  }

  expect pitches(rectangle(50, 50, columns * 25, rows * 25)) == exact.sorted()[..6]
}

test "every tone falls smoothly as the rim moves out past a line of the grid" {
  var before = pitches(Outline.circle(296.0))
  for radius in 297..=304 {
    after = pitches(Outline.circle(F64(radius)))

    // A drum that's larger by 1 part in 300 is lower by 5.8 cents.
    for i in 0..mode_count { expect 4 <= before[i] - after[i] <= 8 }
    before = after
  }
}

test "a rectangle's second mode is one whole wave along its length" {
  surface = modes_of(Skin.inside(rectangle(100, 100, 600, 400)))[1].surface
  expect surface.height_at(Point(250.0, 300.0)).is_near(1.0, 0.001)
  expect surface.height_at(Point(400.0, 300.0)).is_near(0.0, 0.001)
  expect surface.height_at(Point(550.0, 200.0)).is_near(-0.707, 0.001)
  expect surface.height_at(Point(800.0, 300.0)) == 0.0
}
