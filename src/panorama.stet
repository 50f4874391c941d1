// What can be seen all around a point, and which trunks hide which.
//
// The horizon is cut into slices, clockwise from north. The picture and the question of what's
// hidden both come from these, so they always agree.
import math { tau }
import ./gauge { Gauge, SquaredDistance, gauge_slices }
import ./ground { Station }
import ./wood { TreeId, Wood }

// This is enough to see past the thickest trunk to a tree that grows as close behind it as one can.
pub const max_steps_aside = 8
pub const step_feet = 2

// How many steps the student has taken to the right of her point, or to the left if negative.
//
// A cruiser steps aside along an arc, to keep her distance from the tree that she's sighting. So a
// step moves near trunks across far ones, and doesn't change how wide any of them looks.
pub type Stance = Int where -max_steps_aside <= it <= max_steps_aside

// Anything thinner is lost in the haze.
const min_drawn_width = 2

// The gauge stops at trunks that look at least three quarters as wide as it does.
const min_sighted_width = gauge_slices * 3 / 4

// The thickest trunk would work out this wide from a tenth of a foot, through the narrowest gauge.
pub type Width = Int where 0 <= it <= 1100 * gauge_slices

// `center` and `width` are in slices.
pub data Trunk { id: TreeId, distance: SquaredDistance, center: Size, width: Width }

pub type Visibility = clear | partly_hidden | hidden

// `trunks` go clockwise. `front` has the place in `trunks` of the one that's seen in each slice.
pub type Panorama { pub readonly trunks: List<Trunk>, front: List<Size?> }
  claim @trunks.all_distinct(trunk => trunk.id)
  claim @trunks.is_empty() or not @front.is_empty()
  claim every seen in @front {
    if seen is some(place) { place < @trunks.size }
  }

// Whether this view has every tree that belongs at the station, and no trunk's width would mislead
// her.
pub spec fn Panorama.is_true_to(self, wood: Wood, gauge: Gauge, station: Station) -> Bool {
  has_all = every id, tree in wood.trees {
    if tree.is_in(gauge, station) {
      any trunk in @trunks { trunk.id == id }
    }
  }

  has_all and every trunk in @trunks { trunk.is_true_to(wood, gauge, station) }
}

spec fn Trunk.is_true_to(self, wood: Wood, gauge: Gauge, station: Station) -> Bool {
  @id < wood.trees.size
    and (@width == gauge_slices or (@width > gauge_slices) == wood.trees[@id].is_in(gauge, station))
}

pub fn Panorama.new(wood: Wood, gauge: Gauge, station: Station, stance: Stance) -> Panorama {
  require wood.has_room(station)
  claim result.is_true_to(wood, gauge, station)

  size = slices_in_circle(gauge)
  var trunks = List<Trunk>()
  for id, tree in wood.trees {
    invariant every trunk in trunks { trunk.id < id and trunk.is_true_to(wood, gauge, station) }
    invariant every earlier in 0..id {
      if wood.trees[earlier].is_in(gauge, station) {
        any trunk in trunks { trunk.id == earlier }
      }
    }

    distance = station.squared_distance(tree.position)
    width = gauge.apparent_width(tree.diameter, distance)
    if width < min_drawn_width { continue }

    (east, south) = station.offset_to(tree.position)
    bearing = F64(east).atan2(F64(-south))
    parallax = F64(stance * step_feet * 10) / F64(distance).sqrt()
    slice =
      ((bearing - parallax) / tau * F64(size)).round().to_int() else panic("angles are finite")
    trunks.push(Trunk { id, distance, center: slice.floor_mod(size), width })
  }

  trunks.sort_by(trunk => trunk.center)
  Panorama { front: nearest_in_each_slice(trunks, size), trunks }
}

// The view from the nearest stance that shows the most of this tree.
pub fn best_view(wood: Wood, gauge: Gauge, station: Station, id: TreeId) -> Panorama {
  // She couldn't have seen more of the tree from anywhere else.
  claim every stance: Stance {
    Panorama.new(wood, gauge, station, stance).width_in_sight(id) <= result.width_in_sight(id)
  }

  var best = Panorama.new(wood, gauge, station, 0)
  for steps in 1..=max_steps_aside {
    invariant every stance: Stance {
      if stance.abs() < steps {
        Panorama.new(wood, gauge, station, stance).width_in_sight(id) <= best.width_in_sight(id)
      }
    }

    right = Panorama.new(wood, gauge, station, steps)
    if right.width_in_sight(id) > best.width_in_sight(id) { best = right }
    left = Panorama.new(wood, gauge, station, -steps)
    if left.width_in_sight(id) > best.width_in_sight(id) { best = left }
  }

  best
}

fn slices_in_circle(gauge: Gauge) -> Size {
  (tau / gauge.angle() * F64(gauge_slices)).round().to_int() else panic("a gauge has an angle")
}

fn nearest_in_each_slice(trunks: [Trunk], size: Size) -> List<Size?> {
  var front: List<Size?> = List.filled(size, none)
  for place, trunk in trunks {
    for slice in trunk.left()..trunk.left() + trunk.width {
      edit seen = front[slice.floor_mod(size)]
      if seen is some(other) and trunks[other].distance <= trunk.distance { continue }
      seen = place
    }
  }

  front
}

pub fn Trunk.left(self) -> Int { @center - @width / 2 }

pub fn Trunk.is_worth_sighting(self) -> Bool { @width >= min_sighted_width }

// The number of slices in the whole circle.
pub fn Panorama.size(self) -> Size { @front.size }

// The nearest trunk in a slice. Slices wrap around.
pub fn Panorama.seen_at(self, slice: Int) -> Trunk? {
  @trunks[try @front[slice.floor_mod(@front.size)]]
}

pub fn Panorama.trunk(self, id: TreeId) -> Trunk? { @trunks.first_where(trunk => trunk.id == id) }

// The slices in which this trunk can be seen, counted on from its left edge without wrapping.
pub fn Panorama.showing(self, trunk: Trunk) -> List<Int> {
  List
    .filled_by(trunk.width, offset => trunk.left() + offset)
    .filter(slice => @seen_at(slice) == trunk)
}

fn Panorama.width_in_sight(self, id: TreeId) -> Size {
  if @trunk(id) is some(trunk) { @showing(trunk).size } else { 0 }
}

pub fn Panorama.visibility(self, trunk: Trunk) -> Visibility {
  showing = @showing(trunk).size
  if showing == trunk.width { :clear } else if showing > 0 { :partly_hidden } else { :hidden }
}

// Whether she can turn the gauge to this trunk from here.
pub fn Panorama.is_target(self, trunk: Trunk) -> Bool {
  trunk.is_worth_sighting() and @visibility(trunk) is not :hidden
}

pub fn Panorama.targets(self) -> List<Trunk> { @trunks.filter(trunk => @is_target(trunk)) }
