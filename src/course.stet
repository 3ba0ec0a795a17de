// The course's settings.
import json { Json }
import tzdata

pub type WaitMinutes = Int where 1 <= it <= 24 * 60

// The time zone says when "today" begins and ends.
pub data Course is Json { max_wait_minutes: WaitMinutes, time_zone: Text }

pub const default_course = Course { max_wait_minutes: 30, time_zone: "UTC" }

pub fn Course.has_known_zone(self) -> Bool { tzdata.load(@time_zone) is not none }

// One of the course's days. `ends` is the first moment of the next.
pub data Day { began: Moment, ends: Moment }

pub fn Course.day_at(self, now: Moment) -> Day {
  local = tzdata.load(@time_zone) else panic("only a known time zone is saved")
  today = local.to_local(now).date
  tomorrow = today.plus_days(1) else panic("the calendar has a day after today")
  Day { began: local.start_of_day(today), ends: local.start_of_day(tomorrow) }
}
