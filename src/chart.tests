test "a bar is drawn to the nearest eighth of a column" {
  expect bar(Share { count: 0, total: 16 }) == "    0% ····················"
  expect bar(Share { count: 3, total: 16 }) == " 18.8% ███▊················"
  expect bar(Share { count: 16, total: 16 }) == "  100% ████████████████████"
}

expect days_to_show(10, 10) == [10]
expect days_to_show(10, 13) == [10, 11, 12, 13]
expect days_to_show(10, 26) == [10, 12, 14, 16, 18, 20, 22, 24, 26]

test "any span of days fits on a screen, and shows its last day" (one: Day, other: Day) {
  (first, last) = (min(one, other), max(one, other))
  days = days_to_show(first, last)
  expect days.size <= max_days and days.is_sorted() and days[0] >= first and days.last() == last

  // They're evenly spaced, and there's no room for another before them.
  step = if days.size > 1 { days[1] - days[0] } else { 1 }
  expect step > 0 and days[0] - step < first
  for row in 1..days.size { expect days[row] - days[row - 1] == step }
}

test "16 days are all shown, and 17 aren't" {
  expect days_to_show(1, 16).size == 16
  expect days_to_show(1, 17).size == 9
}
