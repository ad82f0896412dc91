const approved: Limits = Limits { center: 0, lower: -10, upper: 10, range_lower: 1, range_upper: 5 }

// Returns batches of two that follow each other from result 1 on, and each have a range of 2.
fn points_with_means(means: [Value]) -> List<Point> {
  List.filled_by(means.size, i => Point {
    first: 2 * i + 1,
    sample: [means[i] - 1, means[i] + 1],
    limits: approved,
  })
}

fn patterns_in(points: [Point], recalibrations: [ResultNumber] = []) -> List<Pattern> {
  Pattern.all.filter(pattern => find(pattern, points, recalibrations) is not none)
}

fn patterns_of(sample: Sample) -> List<Pattern> {
  patterns_in([Point { first: 1, sample, limits: approved }])
}

test "a figure is beyond a limit only once it has passed it" {
  expect patterns_of(each<Sample>([9, 11], [-9, -11], [0, 5], [0, 1])) == []
  expect patterns_of([9, 11.000002]) == [:mean_high]
  expect patterns_of([-9, -11.000002]) == [:mean_low]
  expect patterns_of([0, 5.000001]) == [:range_high]
  expect patterns_of([0, 0.999999]) == [:range_low]
}

test "a run is nine means on one side, and one on the center line ends it" {
  expect patterns_in(points_with_means(List.filled(8, 1))) == []
  expect patterns_in(points_with_means(List.filled(9, 1))) == [:run_above]
  expect patterns_in(points_with_means(List.filled(9, -1))) == [:run_below]

  var means = List<Value>.filled(9, each(1, -1))
  means[each(0..9)] = 0
  expect patterns_in(points_with_means(means)) == []
}

test "a trend is six means that keep going one way, and a tie ends it" {
  expect patterns_in(points_with_means([1, 2, 3, 4, 5])) == []
  expect patterns_in(points_with_means([1, 2, 3, 3, 4, 5])) == []
  expect patterns_in(points_with_means([-2, -1, 0, 1, 2, 3])) == [:trend_up]
  expect patterns_in(points_with_means([3, 2, 1, 0, -1, -2])) == [:trend_down]
}

test "a pattern lists its own measurements, and none from before it" {
  expect find(:trend_up, points_with_means([0, 1, 2, 3, 4, 5, 6]), [])
    == Measurements { first: 3, values: [0, 2, 1, 3, 2, 4, 3, 5, 4, 6, 5, 7] }
}

test "a missing batch ends a run" {
  var points = points_with_means(List.filled(10, 1))
  _ = points.remove(each(1..9))
  expect patterns_in(points) == []
}

test "a recalibration ends a run or a trend only from inside it" {
  points = points_with_means([1, 2, 3, 4, 5, 6, 7, 8, 9])
  expect patterns_in(points, [1, 19]) == [:run_above, :trend_up]
  expect patterns_in(points, [each(2..8)]) == [:trend_up]
  expect patterns_in(points, [each(8..19)]) == []
}

test "a recalibration inside a batch doesn't hide that it's beyond a limit" {
  expect patterns_in(points_with_means([11]), [2]) == [:mean_high]
}
