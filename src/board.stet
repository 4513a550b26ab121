// The state of every zone. Its methods return the lines to print.
import ./polling { Results }
import ./rules { State, Streak }
import ./site { Zone }

// Zones, and each zone's sensors, are kept sorted, since that's how they're printed.
pub type Board {
  zones: List<ZoneStatus>,
  history: ProofOnly<List<Results>> = proof_only([]),  // every round that has been judged
}
  claim every zone in @zones { zone.streak == calm_run(zone.sensors, @history) }

  // Nobody is at work unless each of the zone's sensors gave a safe reading in the latest round.
  claim every zone in @zones {
    if zone.state is :open {
      @history.last() is some(latest) and is_safe(zone.sensors, latest)
    }
  }

type ZoneStatus { name: Text, sensors: List<Text>, state: State = :stopped, streak: Streak = 0 }

pub spec fn Board.rounds_judged(self) -> Int { @history.size }

pub spec fn Board.is_all_stopped(self) -> Bool {
  every zone in @zones { zone.state is :stopped }
}

spec fn is_calm(sensors: [Text], round: Results) -> Bool {
  every sensor in sensors { round.get(sensor) is some(:calm) }
}

spec fn is_safe(sensors: [Text], round: Results) -> Bool {
  every sensor in sensors { round.get(sensor) is some(:calm | :breezy) }
}

// Whether there have been this many rounds, and the sensors were all calm in the last this many.
spec fn was_calm_for(count: Int, sensors: [Text], history: [Results]) -> Bool {
  count <= history.size
    and every index in history.size - count..history.size { is_calm(sensors, history[index]) }
}

// How many rounds in a row, up to the latest, the sensors were all calm in.
spec fn calm_run(sensors: [Text], history: [Results]) -> Int {
  claim 0 <= result and was_calm_for(result, sensors, history)
  claim result == history.size or not is_calm(sensors, history[history.size - result - 1])

  latest = history.last() else return 0
  if is_calm(sensors, latest) { calm_run(sensors, history[..history.size - 1]) + 1 } else { 0 }
}

spec fn stands_for(status: ZoneStatus, zone: Zone) -> Bool {
  status.name == zone.name and is_permutation(status.sensors, zone.sensors)
}

spec fn has_same_zones(now: [ZoneStatus], before: [ZoneStatus]) -> Bool {
  now.size == before.size and every index, was in before {
    now[index].name == was.name and now[index].sensors == was.sensors
  }
}

spec fn announcement(round: Int, was: ZoneStatus, now: State, results: Results) -> [u8] {
  match (was.state, now) {
    (:stopped, :open) => "{round} CLEAR {was.name}\n".bytes
    (:open, :stopped) => "{round} STOP {was.name} {causes(was.sensors, results)}\n".bytes
    else => []
  }
}

pub fn Board.new(zones: [Zone]) -> Board {
  claim result.zones.size == zones.size and result.history.size == 0
  claim every zone in zones {
    any status in result.zones { stands_for(status, zone) }
  }

  claim every status in result.zones {
    any zone in zones { stands_for(status, zone) }
  }

  claim every zone in result.zones { zone.state is :stopped and zone.streak == 0 }

  claim every index in 1..result.zones.size {
    result.zones[index - 1].name <= result.zones[index].name
  }

  claim every zone in result.zones { zone.sensors.is_sorted() }

  by_name = zones.sorted_by(zone => zone.name[..])
  Board {
    zones: by_name.map(zone => ZoneStatus { name: zone.name, sensors: zone.sensors.sorted() }),
  }
}

pub fn Board.startup_lines(self) -> Text {
  @zones.map(zone => "0 STOP {zone.name} startup\n").join("")
}

pub fn Board.end_lines(self) -> Text {
  @zones.map(zone => "END {zone.name} {zone.state.name}\n").join("")
}

// Advances every zone by a round, and returns a line for each one that changed.
pub fn Board.judge(edit self, round: Int, results: Results, need: Int) -> Text {
  require need >= 1

  claim identical(@history, old @history + [results])
  claim has_same_zones(@zones, old @zones)

  // A stopped zone opens exactly when its own sensors have been calm for NEED rounds in a row, and
  // an open one stays open exactly when they're all safe.
  claim every index, was in old @zones {
    (@zones[index].state is :open) == match was.state {
      :stopped => was_calm_for(need, was.sensors, @history)
      :open => is_safe(was.sensors, results)
    }
  }

  // Every change is announced, and nothing else is.
  claim result.bytes == range_list(0, @zones.size)
    .flat_map(index => announcement(round, (old @zones)[index], @zones[index].state, results))

  var lines = ""
  for done, edit zone in @zones {
    invariant lines.bytes == range_list(0, done)
      .flat_map(index => announcement(round, (old @zones)[index], @zones[index].state, results))

    found =
      zone.sensors.map(sensor => results.get(sensor) else panic("each zoned sensor is polled"))
    (state, streak) = rules.advance(zone.state, zone.streak, found, need)
    if state != zone.state {
      lines.add(match state {
        :open => "{round} CLEAR {zone.name}\n"
        :stopped => "{round} STOP {zone.name} {causes(zone.sensors, results)}\n"
      })
    }

    zone.state = state
    zone.streak = streak
  }

  @history = proof_only(@history + [results])
  lines
}

// Stops every zone, and returns a line for each one that was open.
pub fn Board.shut_down(edit self, round: Int) -> Text {
  claim has_same_zones(@zones, old @zones) and identical(@history, old @history)
  claim @is_all_stopped()
  claim result.bytes == (old @zones)
    .filter(zone => zone.state is :open)
    .flat_map(zone => "{round} STOP {zone.name} shutdown\n".bytes)

  var lines = ""
  for edit zone in @zones {
    if zone.state is :open { lines.add("{round} STOP {zone.name} shutdown\n") }
    zone.state = :stopped
  }

  lines
}

spec fn cause(sensor: Text, results: Results) -> Text? {
  if results.get(sensor) is some(:unsafe(reason)) { "{sensor}={reason.name}" } else { none }
}

fn causes(sensors: [Text], results: Results) -> Text {
  // Each unsafe sensor is named with its own reason, and no other sensor is.
  claim result == sensors.filter_map(sensor => cause(sensor, results)).join(",")

  var listed = List<Text>()
  for sensor in sensors {
    if results[sensor] is :unsafe(reason) { listed.push("{sensor}={reason.name}") }
  }

  listed.join(",")
}
