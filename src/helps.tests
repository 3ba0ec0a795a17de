type Hour = Int where 0 <= it < 24 * 5

test "help counts on just the days that it was given, in whatever order" (
  first: Hour,
  others: List<Hour>,
) {
  var helps = with_another(none, Moment.epoch() + 1h * first)
  for hour in others { helps = with_another(helps, Moment.epoch() + 1h * hour) }
  for day in 0..5 {
    began = Moment.epoch() + 24h * day
    expected = first / 24 == day or others.any(hour => hour / 24 == day)
    expect helps.has_any_on(Day { began, ends: began + 24h }) == expected
  }
}
