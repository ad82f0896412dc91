type Small = Int where 1 <= it <= 12

fn covers(stretches: [Stretch], name: Name, number: Int) -> Int {
  stretches.count(stretch => stretch.name == name and stretch.first <= number <= stretch.last)
}

test "merged stretches cover the same batches, once each" (drawn: List<(Bool, Small, Small)>) {
  stretches = drawn.map(((is_m, a, b)) => Stretch {
    name: if is_m { "m" } else { "n" },
    first: min(a, b),
    last: max(a, b),
  })

  merged = merge(stretches)
  for number in 0..=13 {
    expect covers(merged, "m", number) == min(covers(stretches, "m", number), 1)
    expect covers(merged, "n", number) == min(covers(stretches, "n", number), 1)
  }
}
