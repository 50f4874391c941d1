// The wood at eye level, with the gauge held up to a trunk. Each column shows two slices.
import extra/tui { Frame, Style }
import ./gauge { gauge_slices }
import ./paint { Paint }
import ./panorama { Panorama, Trunk }
import ./wood { TreeId, Wood }

// What fills half a cell. Without color, `glyph` tells trunks from the backdrop and the sighted one
// from the rest, and of a cell's two halves the one with the higher `rank` is inked.
data Patch { paint: Paint, glyph: Str, ink: Paint, rank: Int }

const handle = Patch { paint: paint.field, glyph: "█", ink: paint.field, rank: Int.max_value() }
const gauge_columns = gauge_slices / 2

// Heights are squashed, so that the canopy and the ground both fit. Divided by a trunk's distance,
// these give how much further it reaches up the picture, and down.
const crown_feet = 20.0
const foot_feet = 13.0

// Draws the view toward `aim`, or north if there's no trunk to aim at.
pub fn draw(edit frame: Frame, wood: Wood, view: Panorama, aim: Trunk?, counted: Set<TreeId>) {
  first_slice = (aim?.center else 0) - frame.columns / 2 * 2
  for column in 0..frame.columns {
    slice = (first_slice + 2 * column).floor_mod(view.size())
    for row in 0..frame.rows {
      height = 1.0 - 2.0 * (F64(row) + 0.5) / F64(frame.rows)
      var left = patch_at(wood, view, aim, slice, row, height)
      var right = patch_at(wood, view, aim, slice + 1, row, height)
      if row >= frame.rows / 2 {
        if column == frame.columns / 2 - 1 { right = handle }
        if column == frame.columns / 2 { left = handle }
      }

      if left.rank == right.rank {
        frame.put(column, row, left.glyph, left.ink.on(left.paint))
      } else if inks_left(view, aim, slice, left.rank > right.rank) {
        frame.put(column, row, "▌", left.paint.on(right.paint))
      } else {
        frame.put(column, row, "▐", right.paint.on(left.paint))
      }
    }
  }

  for trunk in view.trunks.filter(trunk => counted.has(trunk.id)) {
    slice = view.showing(trunk).min_by(slice => (slice - trunk.center).abs()) else continue
    frame.put(
      (slice - first_slice).floor_mod(view.size()) / 2,
      frame.rows / 2 - 3,
      "✓",
      paint.counted,
    )
  }

  draw_gauge(edit frame)
}

// Either half of a cell can be the inked one. Without color, ink that touched the sighted trunk
// would make it look wider, so there the far half is chosen.
fn inks_left(view: Panorama, aim: Trunk?, slice: Int, left_ranks_higher: Bool) -> Bool {
  if shows(view, aim, slice - 1) and not shows(view, aim, slice) { return false }
  if shows(view, aim, slice + 2) and not shows(view, aim, slice + 1) { return true }
  left_ranks_higher
}

fn shows(view: Panorama, aim: Trunk?, slice: Int) -> Bool {
  aim is not none and view.seen_at(slice) == aim
}

// `height` runs from -1 at the bottom of the picture, through 0 at the horizon, to 1 at the top.
fn patch_at(wood: Wood, view: Panorama, aim: Trunk?, slice: Int, row: Int, height: F64) -> Patch {
  trunk = view.seen_at(slice) else return backdrop(slice, row, height)
  feet = F64(trunk.distance).sqrt() / 10.0

  // The leaves hang unevenly over the trunk's top.
  top = 0.35 + crown_feet / feet + 0.3 * noise(slice / 3, trunk.id)
  if not -0.1 - foot_feet / feet < height < top { return backdrop(slice, row, height) }

  // The light comes from the left, and the bark is rough.
  offset = (slice - trunk.left()).floor_mod(view.size())
  shade = 0.3 * F64(offset) / F64(trunk.width)
  species = wood.trees[trunk.id].species
  grain = noise(offset / 2 + 31 * trunk.id, if species is :birch { row } else { row / 2 })
  roughness = if species is :birch and grain > 0.88 { 0.45 } else { 0.14 * grain }
  bark = paint.bark(species).toward(paint.black, shade + roughness)
  if trunk == aim {
    // With less light, 256 colors can round its darkest bark to the shade of a birch beside it.
    lit = bark.toward(paint.sunlight, 0.55)
    return Patch { paint: lit, glyph: "█", ink: lit, rank: handle.rank - 1 }
  }

  faded = bark.toward(paint.haze, min(0.4 + feet / 280.0, 0.9))
  Patch { paint: faded, glyph: "▒", ink: faded, rank: 1 + trunk.id }
}

fn backdrop(slice: Int, row: Int, height: F64) -> Patch {
  speckle = noise(slice / 2, row)
  if height < 0.0 {
    litter = paint.haze.toward(paint.litter, min(0.3 - height, 1.0))
    glyph = if speckle > 0.96 { "\"" } else if speckle > 0.88 { "," } else { " " }
    return Patch { paint: litter, glyph, ink: litter.toward(paint.fern, 0.7), rank: 0 }
  }

  if height < 0.4 + 0.3 * noise(slice / 8, -1) {
    return Patch { paint: paint.haze, glyph: " ", ink: paint.haze, rank: 0 }
  }

  leaves = paint.haze.toward(paint.fern, height * (0.25 + 0.4 * noise(slice / 6, row)))
  glyph = if speckle > 0.7 { "*" } else { " " }
  Patch { paint: leaves, glyph, ink: leaves.toward(paint.sunlight, 0.2), rank: 0 }
}

// The brass plate is just above the horizon, so every trunk rises behind it.
fn draw_gauge(edit frame: Frame) {
  left = frame.columns / 2 - gauge_columns / 2
  plate = Style { ..paint.black.on(paint.brass), bold: true }
  frame.put(left, frame.rows / 2 - 1, "[" + "=".repeat(gauge_columns - 2) + "]", plate)
}

// A fixed pattern of numbers from 0 to 1, so that the picture holds still.
fn noise(x: Int, y: Int) -> F64 {
  mixed = (u32.wrap(x) *% 374_761_393) +% (u32.wrap(y) *% 668_265_263)
  F64(((mixed ^ (mixed >> 13)) *% 1_274_126_177) >> 16) / 65_536.0
}
