// Every time that one student has been helped. None is ever dropped, since the machine's clock or
// the course's time zone may yet make its date today.
import server/store
import ./course { Day }

pub type Helps { pub readonly times: List<Moment> }
  claim @times.is_sorted()

pub Helps is store.Row {
  version = 2

  // Only the latest help used to be kept.
  fn upgrade(take old: Moment) -> Helps { Helps { times: [old] } }
}

// `earlier` is none for a student who has never been helped.
pub fn with_another(earlier: Helps?, at: Moment) -> Helps {
  claim every day: Day {
    was_helped_on(result, day) == (was_helped_on(earlier, day) or day.began <= at < day.ends)
  }

  var times: List<Moment> = earlier?.times else []
  times.insert(times.partition_point(time => time <= at), at)
  Helps { times }
}

// Every open page asks this of everyone in line every second, so it doesn't read each time.
pub fn Helps.has_any_on(self, day: Day) -> Bool {
  claim result == was_helped_on(self, day)

  @times.get(@times.partition_point(time => time < day.began)) is some(first) and first < day.ends
}

// For claims. It calls none of the code, so that it can't share its slips.
pub spec fn was_helped_on(helps: Helps?, day: Day) -> Bool {
  helps is some(all) and all.times.any(at => day.began <= at < day.ends)
}
