// Gives years to events, within limits on how far apart they are, or finds limits that clash.

pub type Event = Int  // Events are numbered from 0.

// `to` is at least `gap` years after `from`. With a gap of -50, it's at most 50 years before.
pub data Limit { from: Event, to: Event, gap: Int }

// Each event's year, or none while it's left out. Only the gaps between them mean anything.
pub type Years = List<Int?>

// The positions of some limits. Each leads to the next and the last to the first, and their gaps
// add up to more than 0, so an event would have to come after itself.
pub type Ring = List<Int>

pub type Timeline {
  pub readonly limits: List<Limit> = [],
  // For each event, the positions of the limits that lead to it and from it.
  arriving: List<List<Int>>,
  leaving: List<List<Int>>,
}

pub fn Timeline.new(events: Size) -> Timeline {
  Timeline { arriving: List.filled(events, List<Int>()), leaving: List.filled(events, List<Int>()) }
}

pub fn Timeline.add(edit self, limit: Limit) {
  require limit.from != limit.to

  @arriving[limit.to].push(@limits.size)
  @leaving[limit.from].push(@limits.size)
  @limits.push(limit)
}

pub fn Timeline.no_years(self) -> Years { List.filled(@leaving.size, none) }

// How many years later an event has to be, and the position of the limit that says so.
data Delay { by: Int, cause: Int? }

// Gives a year to an event that has none, and moves others later if they have to be. If no years
// would do, it changes nothing and returns the reason. `years` has to keep its limits already.
pub fn Timeline.place(self, edit years: Years, event: Event) -> Ring? {
  earliest = @arriving[event].filter_map(at => (try years[@limits[at].from]) + @limits[at].gap)
  years[event] = earliest.max() else 0

  // A delay never grows as it's passed on. So by taking the longest first, as Dijkstra's algorithm
  // does, each event is visited once, however the limits are tangled.
  var delays = Map.of_pairs([(event, Delay { by: 0, cause: none })]), waiting = Heap<(Int, Event)>()
  waiting.push((0, event), is_longer)
  while waiting.pop(is_longer) is some((delay, moved)) {
    if delay < delays[moved].by { continue }
    year = (years[moved] else panic("only an event with a year is delayed")) + delay
    for at in @leaving[moved] {
      Limit { to, gap, .. } = @limits[at]
      needed = year + gap - (years[to] else continue)
      if needed <= 0 or (delays.get(to) is some(known) and needed <= known.by) { continue }
      if to == event {
        years[event] = none
        return @trace_back(at, delays)
      }

      delays[to] = Delay { by: needed, cause: at }
      waiting.push((needed, to), is_longer)
    }
  }

  for moved, delay in delays { years[moved] = years[moved].map(year => year + delay.by) }
  none
}

fn is_longer(one: (Int, Event), other: (Int, Event)) -> Bool { one.0 > other.0 }

fn Timeline.trace_back(self, last: Int, delays: Map<Event, Delay>) -> Ring {
  var ring: Ring = [last]
  while delays[@limits[ring[ring.size - 1]].from].cause is some(cause) { ring.push(cause) }
  ring.reversed()
}
