// The state of every zone. Its methods return the lines to print.
import ./rules { Outcomes, Rating, SensorResult, State, Streak }
import ./site { Site, Zone }
import ./weather { Weather, is_sustained, result_after }

// Zones, and each zone's sensors, are kept sorted, since that's how they're printed.
pub type Board { zones: List<ZoneStatus>, weather: Weather }
  claim every zone in @zones {
    zone.streak == calm_run(zone.sensors, zone.rating, @weather.max_age, @weather.history)
  }

  // Nobody is at work unless each of the zone's sensors gave a safe reading in the latest round.
  claim every zone in @zones {
    if zone.state is :open { is_safe(zone, @weather) }
  }

  // Nobody is at work while one of the zone's sensors has a mean at or above the zone's MEAN.
  claim every zone in @zones {
    every sensor in zone.sensors {
      if is_sustained(@weather.history, sensor, zone.rating, @weather.max_age) {
        zone.state is :stopped
      }
    }
  }

type ZoneStatus {
  name: Text,
  sensors: List<Text>,
  rating: Rating,
  state: State = :stopped,
  streak: Streak = 0,
}

pub spec fn Board.rounds_judged(self) -> Int { @weather.history.size }

// R12: each zone has its own limits, and the site's MAXAGE.
pub spec fn Board.has_limits_of(self, watched: Site) -> Bool {
  @weather.max_age == watched.config.max_age
    and every zone in @zones { zone.rating == watched.rating_of(zone.name) }
}

pub spec fn Board.is_all_stopped(self) -> Bool {
  every zone in @zones { zone.state is :stopped }
}

// Whether the sensors were all calm in the last of these rounds.
spec fn is_calm(sensors: [Text], rating: Rating, max_age: Duration, history: [Outcomes]) -> Bool {
  every sensor in sensors {
    result_after(history, sensor, rating, max_age) is some(:calm)
  }
}

spec fn is_safe(zone: ZoneStatus, seen: Weather) -> Bool {
  every sensor in zone.sensors {
    result_after(seen.history, sensor, zone.rating, seen.max_age) is some(:calm | :breezy)
  }
}

// Whether there have been this many rounds, and the sensors were all calm in the last this many.
spec fn was_calm_for(
  count: Int,
  sensors: [Text],
  rating: Rating,
  max_age: Duration,
  history: [Outcomes],
) -> Bool {
  count <= history.size and every index in history.size - count..history.size {
    is_calm(sensors, rating, max_age, history[..index + 1])
  }
}

// How many rounds in a row, up to the latest, the sensors were all calm in.
spec fn calm_run(sensors: [Text], rating: Rating, max_age: Duration, history: [Outcomes]) -> Int {
  claim 0 <= result and was_calm_for(result, sensors, rating, max_age, history)
  claim result == history.size
    or not is_calm(sensors, rating, max_age, history[..history.size - result])

  if history.is_empty() or not is_calm(sensors, rating, max_age, history) { return 0 }
  calm_run(sensors, rating, max_age, history[..history.size - 1]) + 1
}

spec fn stands_for(status: ZoneStatus, zone: Zone) -> Bool {
  status.name == zone.name and is_permutation(status.sensors, zone.sensors)
}

spec fn has_same_zones(now: [ZoneStatus], before: [ZoneStatus]) -> Bool {
  now.size == before.size and every index, was in before {
    now[index].name == was.name
      and now[index].sensors == was.sensors
      and now[index].rating == was.rating
  }
}

spec fn announcement(round: Int, was: ZoneStatus, now: State, seen: Weather) -> [u8] {
  match (was.state, now) {
    (:stopped, :open) => "{round} CLEAR {was.name}\n".bytes
    (:open, :stopped) => "{round} STOP {was.name} {causes(was.sensors, was.rating, seen)}\n".bytes
    else => []
  }
}

pub fn Board.new(watched: Site) -> Board {
  claim result.zones.size == watched.zones.size and result.rounds_judged() == 0
  claim every zone in watched.zones {
    any status in result.zones { stands_for(status, zone) }
  }

  claim every status in result.zones {
    any zone in watched.zones { stands_for(status, zone) }
  }

  claim result.has_limits_of(watched)
  claim every zone in result.zones { zone.state is :stopped and zone.streak == 0 }

  claim every index in 1..result.zones.size {
    result.zones[index - 1].name <= result.zones[index].name
  }

  claim every zone in result.zones { zone.sensors.is_sorted() }

  by_name = watched.zones.sorted_by(zone => zone.name[..])
  zones = by_name.map(zone => ZoneStatus {
    name: zone.name,
    sensors: zone.sensors.sorted(),
    rating: watched.rating_of(zone.name),
  })

  Board { zones, weather: Weather.new(watched) }
}

pub fn Board.startup_lines(self) -> Text {
  @zones.map(zone => "0 STOP {zone.name} startup\n").join("")
}

pub fn Board.end_lines(self) -> Text {
  @zones.map(zone => "END {zone.name} {zone.state.name}\n").join("")
}

// Advances every zone by a round, and returns a line for each one that changed.
pub fn Board.judge(edit self, round: Int, take outcomes: Outcomes) -> Text {
  claim identical(@weather.history, old @weather.history + [old outcomes])
  claim @weather.max_age == old @weather.max_age
  claim has_same_zones(@zones, old @zones)

  // A stopped zone opens exactly when its own sensors have been calm for NEED rounds in a row, and
  // an open one stays open exactly when they're all safe.
  claim every index, was in old @zones {
    (@zones[index].state is :open) == match was.state {
      :stopped =>
        was_calm_for(was.rating.need, was.sensors, was.rating, @weather.max_age, @weather.history)
      :open => is_safe(was, @weather)
    }
  }

  // Every change is announced, and nothing else is.
  claim result.bytes == range_list(0, @zones.size)
    .flat_map(index => announcement(round, (old @zones)[index], @zones[index].state, @weather))

  @weather.record(outcomes)
  var lines = ""
  var found = List<SensorResult>()  // It's reused, to save an allocation for each zone.
  for done, edit zone in @zones {
    invariant lines.bytes == range_list(0, done)
      .flat_map(index => announcement(round, (old @zones)[index], @zones[index].state, @weather))

    found.clear()
    for sensor in zone.sensors { found.push(@weather.result_of(sensor, zone.rating)) }
    (state, streak) = rules.advance(zone.state, zone.streak, found, zone.rating.need)
    if state != zone.state {
      lines.add(match state {
        :open => "{round} CLEAR {zone.name}\n"
        :stopped => "{round} STOP {zone.name} {causes(zone.sensors, zone.rating, @weather)}\n"
      })
    }

    zone.state = state
    zone.streak = streak
  }

  lines
}

// Stops every zone, and returns a line for each one that was open.
pub fn Board.shut_down(edit self, round: Int) -> Text {
  claim has_same_zones(@zones, old @zones) and identical(@weather, old @weather)
  claim @is_all_stopped()
  claim result.bytes == (old @zones)
    .filter(zone => zone.state is :open)
    .flat_map(zone => "{round} STOP {zone.name} shutdown\n".bytes)

  var lines = ""
  for edit zone in @zones {
    if zone.state is :open { lines.add("{round} STOP {zone.name} shutdown\n") }
    zone.state = :stopped
  }

  lines
}

spec fn cause(sensor: Text, rating: Rating, seen: Weather) -> Text? {
  found = result_after(seen.history, sensor, rating, seen.max_age)
  if found is some(:unsafe(reason)) { "{sensor}={reason.name}" } else { none }
}

fn causes(sensors: [Text], rating: Rating, seen: Weather) -> Text {
  // Each unsafe sensor is named with its own reason, and no other sensor is.
  claim result == sensors.filter_map(sensor => cause(sensor, rating, seen)).join(",")

  var listed = List<Text>()
  for sensor in sensors {
    if seen.result_of(sensor, rating) is :unsafe(reason) { listed.push("{sensor}={reason.name}") }
  }

  listed.join(",")
}
