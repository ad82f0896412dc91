// Why the rows that `patterns_ending_at` fetches are all that a pattern depends on.
part of review

// A shorter pattern needs only the last few of the points.
proof fn fewer_points_are_a_tail(
  state: State,
  name: Name,
  chart: Chart,
  last: Int,
  points: [Point],
  count: Int,
) {
  require are_latest_points(state, name, chart, last, longest_pattern, points),
    1 <= count <= longest_pattern
  claim latest_points(state, name, chart, last, count) == points[max(points.size - count, 0)..]
}

// Full batches with consecutive numbers have no gap, so only a recalibration can part them.
proof fn whole_batches_are_one_stretch(
  batches: [Point],
  size: Int,
  last: Int,
  recalibrations: [ResultNumber],
) {
  require batches.size > 0
  require every point in batches { point.sample.size == size }
  require every i in 0..batches.size { batches[i].first == (last - batches.size + i) * size + 1 }
  claim is_one_stretch(batches, recalibrations)
    == not (any number in recalibrations { batches[0].first < number <= last * size })
}

// No row that wasn't fetched could change whether a pattern is there.
proof fn fetched_rows_are_enough(
  state: State,
  name: Name,
  chart: Chart,
  pattern: Pattern,
  last: Int,
  points: [Point],
  recalibrations: [ResultNumber],
) {
  require are_latest_points(state, name, chart, last, longest_pattern, points)
  require every point in points { point.sample.size == chart.batch_size }
  require points.size == 0 or every number: ResultNumber {
    recalibrations.has(number)
      == (points[0].first <= number <= last * chart.batch_size
        and state.recalibrations.row((name, number)) is not none)
  }

  claim occurs(pattern, points, recalibrations) == is_in_data(state, name, chart, pattern, last)

  spec count = batches_needed(pattern)
  fewer_points_are_a_tail(state, name, chart, last, points, count)
  if points.size >= count {
    spec batches = points[points.size - count..]
    prove every i in 0..points.size {
      points[i].first == (last - points.size + i) * chart.batch_size + 1
    }

    whole_batches_are_one_stretch(batches, chart.batch_size, last, recalibrations)
  }
}
