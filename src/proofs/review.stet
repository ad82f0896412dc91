// Why the rows that `patterns_ending_at` fetches are all that a pattern depends on.
part of review

proof fn fewer_points_are_a_tail(
  state: State,
  name: Name,
  chart: Chart,
  last: Int,
  points: [Point],
  count: Int,
) {
  require are_latest_points(state, name, chart, last, longest_pattern, points),
    1 <= count <= longest_pattern
  claim latest_points(state, name, chart, last, count) == points[max(points.size - count, 0)..]

  spec fewer = latest_points(state, name, chart, last, count)
  prove if fewer.size < points.size {
    point_at(state, name, chart, last - fewer.size) == points[points.size - 1 - fewer.size]
  }

  prove if points.size < fewer.size {
    point_at(state, name, chart, last - points.size) == fewer[fewer.size - 1 - points.size]
  }

  prove fewer.size == min(points.size, count)
  prove every i in 0..fewer.size { fewer[i] == points[points.size - fewer.size + i] }
}

proof fn whole_batches_are_one_stretch(
  batches: [Point],
  size: Int,
  last: Int,
  recalibrations: [ResultNumber],
) {
  require batches.size > 0
  require every point in batches { point.sample.size == size }
  require every i in 0..batches.size { batches[i].first == (last - batches.size + i) * size + 1 }
  claim is_one_stretch(batches, recalibrations)
    == not (any number in recalibrations { batches[0].first < number <= last * size })

  sum_bounds(batches, point => point.sample.size, size, size)
  prove batches[0].first + batches.sum(point => point.sample.size) == last * size + 1
  prove every i in 1..batches.size {
    batches[i - 1].first + batches[i - 1].sample.size == batches[i].first
  }
}

proof fn fetched_rows_are_enough(
  state: State,
  name: Name,
  chart: Chart,
  pattern: Pattern,
  last: Int,
  points: [Point],
  recalibrations: [ResultNumber],
) {
  require are_latest_points(state, name, chart, last, longest_pattern, points)
  require every point in points { point.sample.size == chart.batch_size }
  require points.size == 0 or every number: ResultNumber {
    recalibrations.has(number)
      == (points[0].first <= number <= last * chart.batch_size
        and state.recalibrations.row((name, number)) is not none)
  }

  claim occurs(pattern, points, recalibrations) == is_in_data(state, name, chart, pattern, last)

  spec count = batches_needed(pattern)
  fewer_points_are_a_tail(state, name, chart, last, points, count)
  if points.size >= count {
    spec batches = points[points.size - count..]
    prove every i in 0..points.size {
      points[i].first == (last - points.size + i) * chart.batch_size + 1
    }

    prove every i in 0..batches.size {
      batches[i].first == (last - batches.size + i) * chart.batch_size + 1
    }

    whole_batches_are_one_stretch(batches, chart.batch_size, last, recalibrations)
    prove points[0].first <= batches[0].first
    prove is_one_stretch(batches, recalibrations)
      == has_no_recalibration(state, name, batches[0].first, last * chart.batch_size)
    prove latest_points(state, name, chart, last, count) == batches
  }
}
