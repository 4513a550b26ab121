// Reads a scenario file.
import ./anemometers { Reading }
import ./player { Scripts, Step }
import ./site { Config, Site, Zone }

const max_number = 1_000_000_000
const min_period_ms = 100
const name_characters = ascii_set_where(c => c is 'a'..='z' | '0'..='9' | '-')

pub data Scenario { site: Site, scripts: Scripts }
pub data Malformed {}

pub fn parse(contents: [u8]) -> Scenario {
  claim if succeeds {
    any parse_config(_) returned parsed { parsed == result.site.config }
  }

  text = contents.utf8() else fail Malformed {}
  var configs = List<Config>(), zones = List<Zone>(), steps = Map<Text, Deque<Step>>()
  for line in text.lines() {
    fields = line.split(' ').filter(field => not field.is_empty())
    match fields {
      [] => {}
      ["config", ..] => configs.push(parse_config(fields[1..]))
      ["zone", name, ..] => zones.push(parse_zone(name, fields[2..]))
      ["sensor", name, ..] => {
        if steps.has(name) { fail Malformed {} }
        steps.put(parse_name(name), Deque.of(fields[2..].map(parse_step)))
      }
      else => fail Malformed {}
    }
  }

  [config] = configs else fail Malformed {}
  if not are_distinct(zones.map(zone => zone.name)) { fail Malformed {} }
  if not zones.all(zone => zone.sensors.all(sensor => steps.has(sensor))) { fail Malformed {} }
  if zones.is_empty() { fail Malformed {} }
  Scenario { site: Site { config, zones }, scripts: Scripts { steps } }
}

spec fn written(field: Str) -> Int { value_of_digits(field, 10) }

fn parse_config(fields: [Str]) -> Config {
  // Each limit is the number that's written in its place.
  claim if succeeds {
    fields.size == 6
      and result.rounds == written(fields[0])
      and result.period == written(fields[1]) * 1ms
      and result.stop == written(fields[2])
      and result.calm == written(fields[3])
      and result.need == written(fields[4])
      and result.max_age == written(fields[5]) * 1ms
  }

  [rounds, period, stop, calm, need, max_age] = fields.map(parse_number) else fail Malformed {}
  if rounds < 1 or need < 1 or period < min_period_ms or calm >= stop { fail Malformed {} }
  Config { rounds, period: period * 1ms, stop, calm, need, max_age: max_age * 1ms }
}

fn parse_zone(name: Str, fields: [Str]) -> Zone {
  sensors = fields.map(parse_name)
  if sensors.is_empty() or not are_distinct(sensors) { fail Malformed {} }
  Zone { name: parse_name(name), sensors }
}

fn parse_step(field: Str) -> Step {
  match field.split(':').list() {
    ["silent"] => :silent
    [delay, "fail"] => :failure(parse_duration(delay))
    [delay, speed, age] => {
      reading = Reading { speed: parse_number(speed), age: parse_duration(age) }
      :answer(parse_duration(delay), reading)
    }
    else => fail Malformed {}
  }
}

fn parse_name(field: Str) -> Text {
  if not field.bytes.all(byte => name_characters.has(byte)) { fail Malformed {} }
  field
}

fn parse_number(field: Str) -> Int {
  field.parse_digits_max(10, max_number) else fail Malformed {}
}

fn parse_duration(field: Str) -> Duration { parse_number(field) * 1ms }

fn are_distinct(names: [Text]) -> Bool { Set.of(names).size == names.size }
