// All that the student learns at the end of a cruise.
import ./causes { Causes }
import ./confidence
import ./gauge { Gauge }
import ./grid_luck
import ./miscounts { Miscount }
import ./stakes { Grid }
import ./survey { Terrain }
import ./tally { Point }
import ./wood { Wood }

// `counted`, `belonging` and `usual` are numbers of trees. `nearby_point` is an earlier point
// that's too near.
pub data PointReport {
  terrain: Terrain,
  nearby_point: Size?,
  counted: Size,
  belonging: Size,
  usual: F64,
}

pub data Review {
  grid: Grid?,
  causes: Causes,
  // Her 95% limits run this far to either side of her estimate. Only a whole grid has them.
  margin: Int?,
  miscounts: List<Miscount>,
  points: List<PointReport>,
}

pub fn Review.new(wood: Wood, gauge: Gauge, grid: Grid?, points: [Point]) -> Review {
  require not points.is_empty()
  claim result.grid == grid and result.margin == confidence.margin_of_error(gauge, grid, points)
  claim result.miscounts == miscounts.find(wood, gauge, points)
  claim result.causes.truth == wood.true_area()
  claim result.causes.estimate == tally.estimate(gauge, points)

  // Each point is reported by her gauge, at its own spot.
  claim result.points.size == points.size
  claim every place, point in points {
    report = result.points[place]
    report.counted == point.circles.sum(circle => circle.counted.size)
      and report.belonging
        == point.circles.sum(circle => wood.trees.count(tree => tree.is_in(gauge, circle.station)))
      and report.terrain == survey.terrain_at(wood, gauge, point.spot)
      and survey.is_mean_count(report.usual, wood, gauge, grid, report.terrain)
  }

  // Two of the shares are pinned down here, and luck is what they leave of the error.
  claim causes.is_worth_of_slips(result.causes.miscounts(), wood, gauge, points)
  claim if grid is some(laid) and points.size == laid.stakes {
    result.causes.choice() == 0
  } else {
    tally.is_area_of(
      result.causes.truth + result.causes.choice(),
      gauge,
      result.points.sum(report => report.usual) / F64(points.size),
    )
  }

  // A whole grid's luck is beyond its range from at most one anchor in twenty, and wouldn't be with
  // a narrower range.
  claim if grid is some(laid) and points.size == laid.stakes {
    grid_luck.is_range(result.causes.luck_range, wood, gauge, laid, laid.layouts(wood))
  }

  by_terrain = survey.usual_counts(wood, gauge, grid)
  usual = points.map(point => by_terrain[survey.terrain_at(wood, gauge, point.spot)])
  var reports = List<PointReport>()
  for place, point in points {
    invariant identical(reports.sum(report => report.usual), usual[..place].sum(one => one.mean))

    reports.push(PointReport {
      terrain: survey.terrain_at(wood, gauge, point.spot),
      nearby_point: tally.nearby_point(gauge, points[..place], point.spot),
      counted: point.tally(),
      belonging: point.belonging(wood, gauge),
      usual: usual[place].mean,
    })
  }

  Review {
    grid,
    causes: causes.find(wood, gauge, grid, points, usual),
    margin: confidence.margin_of_error(gauge, grid, points),
    miscounts: miscounts.find(wood, gauge, points),
    points: reports,
  }
}
