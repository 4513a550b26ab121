// The state of every zone. Its methods return the lines to print.
import ./polling { Results }
import ./rules { SensorResult, State, Streak }
import ./site { Zone }

// Zones, and each zone's sensors, are kept sorted, since that's how they're printed.
pub type Board { zones: List<ZoneStatus> }

type ZoneStatus { name: Text, sensors: List<Text>, state: State = :stopped, streak: Streak = 0 }

pub fn Board.new(zones: [Zone]) -> Board {
  claim result.zones.size == zones.size
  claim every zone in result.zones { zone.state is :stopped and zone.streak == 0 }

  by_name = zones.sorted_by(zone => zone.name[..])
  Board {
    zones: by_name.map(zone => ZoneStatus { name: zone.name, sensors: zone.sensors.sorted() }),
  }
}

pub fn Board.startup_lines(self) -> Text {
  @zones.map(zone => "0 STOP {zone.name} startup\n").join("")
}

pub fn Board.end_lines(self) -> Text {
  @zones.map(zone => "END {zone.name} {zone.state.name}\n").join("")
}

// Advances every zone by a round, and returns a line for each one that changed.
pub fn Board.judge(edit self, round: Int, results: Results, need: Int) -> Text {
  var lines = ""
  for edit zone in @zones {
    found =
      zone.sensors.map(sensor => results.get(sensor) else panic("each zoned sensor is polled"))
    (state, streak) = rules.advance(zone.state, zone.streak, found, need)
    if state != zone.state {
      lines.add(match state {
        :open => "{round} CLEAR {zone.name}\n"
        :stopped => "{round} STOP {zone.name} {causes(zone.sensors, found)}\n"
      })
    }

    zone.state = state
    zone.streak = streak
  }

  lines
}

// Stops every zone, and returns a line for each one that was open.
pub fn Board.shut_down(edit self, round: Int) -> Text {
  claim @zones.size == old @zones.size
  claim every zone in @zones { zone.state is :stopped }

  var lines = ""
  for edit zone in @zones {
    if zone.state is :open { lines.add("{round} STOP {zone.name} shutdown\n") }
    zone.state = :stopped
  }

  lines
}

fn causes(sensors: [Text], results: [SensorResult]) -> Text {
  require sensors.size == results.size

  var listed = List<Text>()
  for index, sensor in sensors {
    if results[index] is :unsafe(reason) { listed.push("{sensor}={reason.name}") }
  }

  listed.join(",")
}
