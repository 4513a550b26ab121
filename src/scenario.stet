// Reads a scenario file.
import ./anemometers { Reading }
import ./player { Scripts, Step }
import ./rules { MeanLimit, Rating, Speed }
import ./site { Config, Site, Zone }

const max_number = 1_000_000_000
const min_period_ms = 100
const name_characters = ascii_set_where(c => c is 'a'..='z' | '0'..='9' | '-')

pub data Scenario { site: Site, scripts: Scripts }
pub data Malformed {}

pub fn parse(contents: [u8]) -> Scenario {
  claim if succeeds {
    parse_config.calls.size == 1
      and any parse_config(_) returned parsed { parsed == result.site.config }
  }

  // There's at least one zone, no two have the same name, and each of their sensors is declared.
  claim if succeeds {
    result.site.zones.size > 0
      and result.site.zones.all_distinct(zone => zone.name)
      and every zone in result.site.zones {
        every sensor in zone.sensors { result.scripts.steps.has(sensor) }
      }
  }

  // No zone that was read is left out, and none is made up.
  claim if succeeds {
    result.site.zones.size == parse_zone.calls.size and every zone in result.site.zones {
      any parse_zone(_, _) returned parsed { parsed == zone }
    }
  }

  // Each rating that was read is filed under its own zone, which is declared and has no other.
  claim if succeeds {
    result.site.ratings.size == parse_rating.calls.size
      and every name, rating in result.site.ratings {
        result.site.zones.any(zone => zone.name == name)
          and any parse_rating(_, _) returned parsed { parsed.0 == name and parsed.1 == rating }
      }
  }

  // The pause is that of the only `pause` line, or 0 if there's none.
  claim if succeeds {
    (parse_pause.calls.size == 0 and result.site.pause == 0s)
      or (parse_pause.calls.size == 1
        and any parse_pause(_) returned parsed { parsed == result.site.pause })
  }

  text = contents.utf8() else fail Malformed {}
  var configs = List<Config>(), pauses = List<Duration>(), zones = List<Zone>()
  var ratings = Map<Text, Rating>(), steps = Map<Text, Deque<Step>>()
  for line in text.lines() {
    invariant configs.size == parse_config.calls.size and pauses.size == parse_pause.calls.size
    invariant every name, rating in ratings {
      any parse_rating(_, _) returned parsed { parsed.0 == name and parsed.1 == rating }
    }

    fields = line.split(' ').filter(field => not field.is_empty())
    match fields {
      [] => {}
      ["config", ..] => configs.push(parse_config(fields[1..]))
      ["pause", ..] => pauses.push(parse_pause(fields[1..]))
      ["zone", name, ..] => zones.push(parse_zone(name, fields[2..]))
      ["rating", name, ..] => {
        (zone, rating) = parse_rating(name, fields[2..])
        if ratings.has(zone) { fail Malformed {} }
        ratings.put(zone, rating)
      }
      ["sensor", name, ..] => {
        if steps.has(name) { fail Malformed {} }
        steps.put(parse_name(name), Deque.of(fields[2..].map(parse_step)))
      }
      else => fail Malformed {}
    }
  }

  // Each of these three refuses a repeat.
  config = at_most_one(configs) else fail Malformed {}
  pause = at_most_one(pauses) else 0s
  zone_names = at_most_one_of_each(zones.map(zone => zone.name))

  if not ratings.all((zone, _) => zone_names.has(zone)) { fail Malformed {} }
  if not zones.all(zone => zone.sensors.all(sensor => steps.has(sensor))) { fail Malformed {} }
  if zones.is_empty() { fail Malformed {} }
  Scenario { site: Site { config, zones, ratings, pause }, scripts: Scripts { steps } }
}

fn at_most_one<T: Copy>(items: [T]) -> T? {
  if items.size > 1 { fail Malformed {} }
  items.first()
}

fn at_most_one_of_each(names: [Text]) -> Set<Text> {
  claim succeeds == names.all_distinct(name => name)
  claim if succeeds {
    every name: Text { result.has(name) == names.has(name) }
  }

  distinct = Set.of(names)
  if distinct.size != names.size { fail Malformed {} }
  distinct
}

spec fn written(field: Str) -> Int { value_of_digits(field, 10) }

spec fn is_number(field: Str) -> Bool {
  field.size > 0 and field.bytes.all(byte => byte is '0'..='9') and written(field) <= 1_000_000_000
}

spec fn is_name(field: Str) -> Bool {
  every byte in field.bytes { byte is 'a'..='z' | '0'..='9' | '-' }
}

fn parse_config(fields: [Str]) -> Config {
  claim succeeds
    == (fields.size == 6
      and fields.all(is_number)
      and written(fields[0]) >= 1
      and written(fields[1]) >= 100
      and written(fields[3]) < written(fields[2])
      and written(fields[4]) >= 1)

  // Each limit is the number that's written in its place.
  claim if succeeds {
    result.rounds == written(fields[0])
      and result.period == written(fields[1]) * 1ms
      and result.rating.stop == written(fields[2])
      and result.rating.calm == written(fields[3])
      and result.rating.need == written(fields[4])
      and result.rating.sustained is none
      and result.max_age == written(fields[5]) * 1ms
  }

  [rounds, period, stop, calm, need, max_age] = fields.map(parse_number) else fail Malformed {}
  if rounds < 1 or period < min_period_ms { fail Malformed {} }
  rating = checked_rating(stop, calm, need)
  Config { rounds, period: period * 1ms, rating, max_age: max_age * 1ms }
}

fn parse_zone(name: Str, fields: [Str]) -> Zone {
  claim succeeds
    == (is_name(name)
      and fields.size > 0
      and fields.all(is_name)
      and fields.all_distinct(field => field))

  // The zone has every sensor that's written.
  claim if succeeds {
    result.name == name
      and result.sensors.size == fields.size
      and every index, field in fields { result.sensors[index] == field }
  }

  sensors = fields.map(parse_name)
  if sensors.is_empty() { fail Malformed {} }
  _ = at_most_one_of_each(sensors)
  Zone { name: parse_name(name), sensors }
}

// Returns the zone's name and its rating.
fn parse_rating(zone: Str, fields: [Str]) -> (Text, Rating) {
  claim succeeds
    == (is_name(zone)
      and fields.size is 3 | 5
      and fields.all(is_number)
      and written(fields[1]) < written(fields[0])
      and written(fields[2]) >= 1
      and (fields.size == 3
        or (written(fields[1]) < written(fields[3]) < written(fields[0])
          and written(fields[4]) >= 1)))

  // Each limit is the number that's written in its place.
  claim if succeeds {
    result.0 == zone
      and result.1.stop == written(fields[0])
      and result.1.calm == written(fields[1])
      and result.1.need == written(fields[2])
  }

  claim if succeeds {
    match result.1.sustained {
      some(limit) =>
        fields.size == 5 and limit.mean == written(fields[3]) and limit.window == written(fields[4])
      none => fields.size == 3
    }
  }

  numbers = fields.map(parse_number)
  [stop, calm, need, ..] = numbers else fail Malformed {}
  rating = checked_rating(stop, calm, need)
  sustained: MeanLimit? = match numbers[3..] {
    [] => none
    [mean, window] if calm < mean < stop and window >= 1 => MeanLimit { mean, window }
    else => fail Malformed {}
  }

  (parse_name(zone), Rating { ..rating, sustained })
}

// The limits that a `config` line and a `rating` line both give.
fn checked_rating(stop: Speed, calm: Speed, need: Int) -> Rating {
  claim succeeds == (need >= 1 and calm < stop)
  claim if succeeds { result == Rating { stop, calm, need } }

  if need < 1 or calm >= stop { fail Malformed {} }
  Rating { stop, calm, need }
}

fn parse_pause(fields: [Str]) -> Duration {
  claim succeeds == (fields.size == 1 and is_number(fields[0]))
  claim if succeeds { result == written(fields[0]) * 1ms }

  [ms] = fields else fail Malformed {}
  parse_duration(ms)
}

fn parse_step(field: Str) -> Step {
  match field.split(':').list() {
    ["silent"] => :silent
    [delay, "fail"] => :failure(parse_duration(delay))
    [delay, speed, age] => {
      reading = Reading { speed: parse_number(speed), age: parse_duration(age) }
      :answer(parse_duration(delay), reading)
    }
    else => fail Malformed {}
  }
}

fn parse_name(field: Str) -> Text {
  claim succeeds == is_name(field)
  claim if succeeds { result == field }

  if not field.bytes.all(byte => name_characters.has(byte)) { fail Malformed {} }
  field
}

fn parse_number(field: Str) -> Int {
  claim succeeds == is_number(field)
  claim if succeeds { result == written(field) }

  field.parse_digits_max(10, max_number) else fail Malformed {}
}

fn parse_duration(field: Str) -> Duration { parse_number(field) * 1ms }
