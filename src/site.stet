// What the monitor knows of a scenario, which is all of it but the steps.
import ./rules { Rating, Speed }

pub data Config {
  rounds: Int,
  period: Duration,
  stop: Speed,
  calm: Speed,
  need: Int,
  max_age: Duration,
} where rounds >= 1 and need >= 1 and calm < stop

pub data Zone { name: Text, sensors: List<Text> } where sensors.size > 0

pub data Site {
  config: Config,
  zones: List<Zone>,
  ratings: Map<Text, Rating> = Map(),  // by the zone's name
  pause: Duration = 0s,                // between a failed call and its retry
}

// R12: a zone's own rating, or else the config's limits.
pub fn Site.rating_of(self, zone: Str) -> Rating {
  claim match @ratings.get(zone) {
    some(own) => result == own
    none => result.stop == @config.stop
      and result.calm == @config.calm
      and result.need == @config.need
      and result.sustained is none
  }

  @ratings.get(zone) else Rating { stop: @config.stop, calm: @config.calm, need: @config.need }
}

// The sensors that are in some zone, once each.
pub fn Site.zoned_sensors(self) -> List<Text> {
  claim result.all_distinct(sensor => sensor)
  claim every zone in @zones {
    every sensor in zone.sensors { result.has(sensor) }
  }

  claim every sensor in result {
    any zone in @zones { zone.sensors.has(sensor) }
  }

  var sensors = Set<Text>()
  for zone in @zones { sensors.extend(zone.sensors) }
  sensors.keys()
}
