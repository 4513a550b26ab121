// What the monitor knows of a scenario, which is all of it but the steps.
import ./rules { Rating }

// Its rating is for the zones that have none of their own.
pub data Config { rounds: Int, period: Duration, rating: Rating, max_age: Duration }
  where rounds >= 1 and rating.sustained is none

pub data Zone { name: Text, sensors: List<Text> } where sensors.size > 0

pub data Site {
  config: Config,
  zones: List<Zone>,
  ratings: Map<Text, Rating> = Map(),  // by the zone's name
  pause: Duration = 0s,                // between a failed call and its retry
}

// R12: a zone's own rating, or else the config's.
pub fn Site.rating_of(self, zone: Str) -> Rating {
  claim result == if @ratings.get(zone) is some(own) { own } else { @config.rating }

  @ratings.get(zone) else @config.rating
}

// The sensors that are in some zone, once each.
pub fn Site.zoned_sensors(self) -> List<Text> {
  claim result.all_distinct(sensor => sensor)
  claim every zone in @zones {
    every sensor in zone.sensors { result.has(sensor) }
  }

  claim every sensor in result {
    any zone in @zones { zone.sensors.has(sensor) }
  }

  var sensors = Set<Text>()
  for zone in @zones { sensors.extend(zone.sensors) }
  sensors.keys()
}
