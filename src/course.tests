import time

fn today_began(time_zone: Str, now: Str) -> Text {
  moment = time.parse(now) else panic("that's a time")
  "{Course { max_wait_minutes: 30, time_zone }.day_at(moment).began}"
}

test "the day begins at the course's own midnight" {
  expect today_began("UTC", "2027-03-02T01:00:00Z") == "2027-03-02T00:00:00.000Z"
  expect today_began("America/New_York", "2027-03-02T01:00:00Z") == "2027-03-01T05:00:00.000Z"
  expect today_began("Asia/Kolkata", "2027-03-01T18:30:00Z") == "2027-03-01T18:30:00.000Z"
}

test "a change of the clocks doesn't move the start of the day" {
  expect today_began("America/New_York", "2027-03-14T20:00:00Z") == "2027-03-14T05:00:00.000Z"

  // Havana's clocks skipped midnight itself.
  expect today_began("America/Havana", "2025-03-09T20:00:00Z") == "2025-03-09T05:00:00.000Z"
}

// The proofs take this as given. It's tried every five hours for a year, in zones whose clocks
// change at midnight, by half an hour or not at all.
test "today runs from the first moment that has today's date to the last" {
  time_zone = each(
    "America/Havana",
    "America/Santiago",
    "Asia/Beirut",
    "Australia/Lord_Howe",
    "Pacific/Kiritimati",
  )
  local = tzdata.load(time_zone) else panic("that's a time zone")
  new_year = time.parse("2027-01-01T00:30:00Z") else panic("that's a time")
  for hours in 0..365 * 24 by 5 {
    now = new_year + 1h * hours
    Day { began, ends } = Course { max_wait_minutes: 30, time_zone }.day_at(now)
    today = local.to_local(now).date
    expect began <= now and local.to_local(began).date == today
    expect local.to_local(began - 1us).date < today
    expect now < ends and local.to_local(ends - 1us).date == today
    expect local.to_local(ends).date > today
  }
}
