// A drum is an outline that has been accepted, together with its tones.
import ./outline { Outline }
import ./patches { find_split }
import ./point { Point }
import ./scraps { has_two_patches, knots_in_patches }
import ./skin { Skin }
import ./vibration { Mode, mode_count, modes_of }

// With fewer knots than this, the grid is too coarse to show six modes. Scraps don't count.
const min_knots = 40

// A longer rim would be slow to check while it's dragged. An ordinary one has about 120 points.
pub const max_points = 600

// `pinched_off` has the places of the knots that were cut off from the rest, apart from scraps.
pub type Refusal = too_long | crossed | too_small | pinched_off(List<Point>)

pub type Drum { pub readonly outline: Outline, pub readonly modes: List<Mode> }
  // Its tones are always those of its own outline, with the scraps left out.
  claim identical(@modes, modes_of(Skin.inside(@outline).without_scraps()))
  claim @modes.size == mode_count
  claim has_workable_size(@outline) and encloses_one_patch(@outline)

// A line that meets itself fences off more than one patch, however small the others are. One that
// doesn't can still have a waist that's too thin for any thread to pass through.
spec fn encloses_one_patch(outline: Outline) -> Bool {
  skin = Skin.inside(outline)
  not outline.meets_itself() and not has_two_patches(skin.knots.size, skin.threads)
}

// The limits are written out, so that a slip in the code's own can't change the rule too.
spec fn has_workable_size(outline: Outline) -> Bool {
  skin = Skin.inside(outline)
  outline.points.size <= 600 and knots_in_patches(skin.knots.size, skin.threads).size >= 40
}

spec fn is_on_patch(outline: Outline, place: Point) -> Bool {
  any knot in Skin.inside(outline).without_scraps().knots { identical(knot.node.position(), place) }
}

pub fn Drum.of(outline: Outline) -> Drum {
  claim succeeds == (has_workable_size(outline) and encloses_one_patch(outline))
  claim if succeeds { identical(result.outline, outline) }

  // A player is only shown a separate patch if there are two, and never a scrap as part of it.
  claim if fails :pinched_off(places) {
    not encloses_one_patch(outline) and every place in places { is_on_patch(outline, place) }
  }

  if outline.points.size > max_points { fail Refusal.too_long }
  if outline.meets_itself() { fail Refusal.crossed }

  skin = Skin.inside(outline).without_scraps()
  if skin.knots.size < min_knots { fail Refusal.too_small }
  if find_split(skin.knots.size, skin.threads) is some(sides) {
    fail Refusal.pinched_off(smaller_side(skin, sides))
  }

  Drum { outline, modes: modes_of(skin) }
}

// The lowest mode moves all of the skin, and nothing else.
pub fn Drum.has_skin_at(self, place: Point) -> Bool { @modes[0].surface.height_at(place) != 0.0 }

fn smaller_side(skin: Skin, sides: [Bool]) -> List<Point> {
  smaller = 2 * sides.count(side => side) < sides.size
  var places = List<Point>()
  for i, knot in skin.knots {
    if sides[i] == smaller { places.push(knot.node.position()) }
  }

  places
}
