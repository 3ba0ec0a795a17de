// The course's settings.
import json { Json }
import tzdata

pub type WaitMinutes = Int where 1 <= it <= 24 * 60

// The time zone says when "today" begins.
pub data Course is Json { max_wait_minutes: WaitMinutes, time_zone: Text }

pub const default_course = Course { max_wait_minutes: 30, time_zone: "UTC" }

pub fn Course.has_known_zone(self) -> Bool { tzdata.load(@time_zone) is not none }

pub fn Course.start_of_day(self, now: Moment) -> Moment {
  local = tzdata.load(@time_zone) else panic("only a known time zone is saved")
  local.start_of_day(local.to_local(now).date)
}
