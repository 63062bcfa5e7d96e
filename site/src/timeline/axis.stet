// Where a day falls across the timeline. A week between tenants matters as much as a year with one,
// so every gap between two dates that matter gets some room, however short it is.
import time
import ../rules/home { Home }
import ../rules/units { Day }

// The margin at the left is where a window with no start fades out.
const margin_percent = 5.0

// The room that each gap gets besides its own length, as a share of an average gap.
const extra_room = 0.8

data Stop { day: Day, percent: F64 }

pub type Axis { stops: List<Stop> } where not stops.is_empty()

pub fn axis_for(home: Home, today: Day) -> Axis {
  days = dates_that_matter(home, today)
  gaps = max(1, days.size - 1)
  length = F64(max(1, time.days_between(days[0], days[days.size - 1])))
  stops = List.filled_by(days.size, i => {
    by_time = F64(time.days_between(days[0], days[i])) / length
    share = (by_time + extra_room * F64(i) / F64(gaps)) / (1.0 + extra_room)
    Stop { day: days[i], percent: margin_percent + share * (100.0 - 2.0 * margin_percent) }
  })

  Axis { stops }
}

fn dates_that_matter(home: Home, today: Day) -> List<Day> {
  var days = Set.of(home.visits.map(visit => visit.date))
  days.add(today)
  for tenancy in home.tenancies.all {
    days.add(tenancy.start)
    if tenancy.end is some(end) and end < today { days.add(end) }
  }

  days.keys().sorted()
}

pub fn Axis.stop_count(self) -> Int { @stops.size }

// A day that's off either end of the axis is at that edge.
pub fn Axis.percent(self, day: Day) -> F64 {
  next = @stops.find_where(stop => day <= stop.day) else return 100.0
  after = @stops[next]
  if day == after.day { return after.percent }
  if next == 0 { return 0.0 }

  before = @stops[next - 1]
  share = F64(time.days_between(before.day, day)) / F64(time.days_between(before.day, after.day))
  before.percent + share * (after.percent - before.percent)
}

// Where to mark a repair or a replacement, so that it doesn't hide the grade from a visit near it.
pub fn Axis.percent_clear_of_stops(self, day: Day) -> F64 {
  before = @stops.last_where(stop => stop.day <= day) else return @percent(day)
  next = @stops.first_where(stop => day < stop.day)?.percent else 100.0
  room = min(1.9, (next - before.percent) / 2.0)
  min(max(@percent(day), before.percent + room), next - room)
}

pub data Extent { left: F64, width: F64 }

// With no start, a stretch runs from the left edge, and with no end, to the right one.
pub fn Axis.extent(self, from: Day?, to: Day?) -> Extent {
  left = if from is some(day) { @percent(day) } else { 0.0 }
  right = if to is some(day) { @percent(day) } else { 100.0 }
  Extent { left, width: right - left }
}
