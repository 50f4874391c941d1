import ./fixtures { wood_of }
import ./ground { Position }
import ./plain
import ./wood { Tree }

fn names(gauge: Gauge, column: ground.Column, row: ground.Row) -> Text {
  mirages = stations(gauge, :coarse, Spot { column, row }).filter_map(station => at(station))
  mirages.map(mirage => Text(mirage.name)).join(" ")
}

test names {
  :medium, 55, 33  => ""
  :medium, 1, 1    => "west north corner"
  :medium, 109, 65 => "east south corner"
  :medium, 5, 6    => "west"
  :medium, 6, 60   => "south"
  :narrow, 102, 7  => "east north corner"
  :narrow, 101, 8  => ""
  :wide, 3, 61     => "west"
}

test "every spot's stations agree with plain working" {
  gauge = each(Gauge.all)
  for spot in ground.all_spots() {
    expect stations(gauge, :fine, spot) == plain.stations(gauge, spot)
    expect stations(gauge, none, spot) == [spot.station()]
  }
}

// This is why mirages work.
test "a tree at the edge is counted as often as one in the middle" {
  gauge = each(Gauge.all)
  everywhere = ground.all_spots().flat_map(spot => stations(gauge, :coarse, spot))
  times = [(3307, 1987), (7, 1987), (3307, 3907), (7, 7), (6547, 127)].map(((east, south)) => {
    tree = Tree { position: Position { east, south }, diameter: 180, species: :oak }
    everywhere.count(station => tree.is_in(gauge, station))
  })

  expect times[0] > 50 and times.all(count => count == times[0])
}

test "the thickest trunk at the very edge leaves room at a mirage" {
  wood = wood_of([Tree { position: Position { east: 0, south: 30 }, diameter: 400, species: :oak }])
  expect wood.has_room(Station { column: -1, row: 0 })
}
