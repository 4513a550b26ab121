import random
import ./cases
import ./model

const config_line = "config 3 300 150 100 2 5000\n"
const other_lines = "zone a s\nsensor s\n"

test "lines of every kind are read in any order" {
  parsed = parse(
    "sensor s-1 5:10:20 7:fail silent\nzone a t s-1\n{config_line}sensor t\nzone t t\nsensor spare"
  )

  rating = Rating { stop: 150, calm: 100, need: 2 }
  expect parsed.site.config == Config { rounds: 3, period: 300ms, rating, max_age: 5s }
  expect parsed.site.zones
    == [Zone { name: "a", sensors: ["t", "s-1"] }, Zone { name: "t", sensors: ["t"] }]

  steps: List<Step> = [:answer(5ms, Reading { speed: 10, age: 20ms }), :failure(7ms), :silent]
  expect parsed.scripts.steps
    == Map.of_pairs([("s-1", Deque.of(steps)), ("t", Deque()), ("spare", Deque())])
}

test "blank lines, extra spaces, CR LF, a byte order mark and leading zeros change nothing" {
  loose = "\u{feff}\n  \n config  00000000000000000000003 300 150 100 2 5000 \r\n\r\n{other_lines}"
  expect parse(loose) == parse(config_line + other_lines)
}

test "numbers may be at their limits" {
  numbers =
    each("1 100 1 0 1 0", "1000000000 1000000000 1000000000 999999999 1000000000 1000000000")

  expect parse("config {numbers}\n{other_lines}sensor t 1000000000:1000000000:1000000000") succeeds
}

test "a config needs six numbers within their limits" {
  numbers = each(
    "",
    "1 100 2 1 1",
    "1 100 2 1 1 0 0",
    "0 100 2 1 1 0",
    "1 99 2 1 1 0",
    "1 100 2 2 1 0",
    "1 100 2 3 1 0",
    "1 100 2 1 0 0",
    "1 100 2 1 1 1000000001",
    "1 100 2 1 1 99999999999999999999",
    "+1 100 2 1 1 0",
    "1 100 2 1 1 -0",
    "1 100 2.0 1 1 0",
    "1 1_000 2 1 1 0",
  )

  expect parse("config {numbers}\n{other_lines}") fails Malformed {}
}

test "a rating may come before its zone, and its numbers may be at their limits" {
  (stop, calm, need) = each((110, 80, 3), (1, 0, 1), (1_000_000_000, 999_999_999, 1_000_000_000))
  parsed = parse("rating a {stop} {calm} {need}\n{config_line}{other_lines}zone b s")
  expect parsed.site.rating_of("a") == Rating { stop, calm, need }
  expect parsed.site.rating_of("b") == Rating { stop: 150, calm: 100, need: 2 }
}

test "MEAN and WINDOW may be at their limits" {
  limit = MeanLimit { mean: each(81, 109), window: each(1, 1_000_000_000) }
  parsed = parse("{config_line}{other_lines}rating a 110 80 1 {limit.mean} {limit.window}")
  expect parsed.site.rating_of("a") == Rating { stop: 110, calm: 80, need: 1, sustained: limit }
}

test "a rating needs its numbers within their limits" {
  numbers = each(
    "",
    "110 80",
    "110 80 1 90",
    "110 110 1",
    "80 110 1",
    "110 80 0",
    "110 -1 1",
    "110 80 one",
    "1000000001 80 1",
    "110 80 1000000001",
    "110 80 0 90 3",
    "110 80 1 80 3",
    "110 80 1 110 3",
    "110 80 1 90 0",
    "110 80 1 90 1000000001",
    "110 80 1 90 3 3",
  )

  expect parse("{config_line}{other_lines}rating a {numbers}") fails Malformed {}
}

test "a pause may come first or last, and be at its limits" {
  ms = each(0, 300, 1_000_000_000)
  expect parse("pause {ms}\n{config_line}{other_lines}").site.pause == ms * 1ms
  expect parse("{config_line}{other_lines}pause {ms}").site.pause == ms * 1ms
}

test "P8: no pause line is the same as a pause of 0" {
  expect parse(config_line + other_lines) == parse("{config_line}pause 0\n{other_lines}")
}

test "a pause needs one number within its limits" {
  numbers = each("", "100 200", "-1", "+1", "1.5", "300ms", "1000000001", "99999999999999999999")
  expect parse("{config_line}{other_lines}pause {numbers}") fails Malformed {}
}

test "a second pause is refused, even if it's the same or 0" {
  text = "pause {each(0, 300)}\n{config_line}{other_lines}pause {each(0, 300)}"
  expect parse(text) fails Malformed {}
}

test "a scenario needs a config and a zone" {
  expect parse("") fails Malformed {}
  expect parse(other_lines) fails Malformed {}
  expect parse(config_line + "sensor s") fails Malformed {}
}

test "one bad line spoils a scenario" {
  line = each(
    config_line,
    "zone",
    "zone b",
    "zone a s",
    "zone b s s",
    "zone b ghost",
    "zone B s",
    "zone b\ts",
    "sensor",
    "sensor s",
    "sensor t_1",
    "sensor é",
    "Sensor t",
    "rating",
    "rating ghost 110 80 1",
    "rating A 110 80 1",
    "# note",
    "\t",
  )

  expect parse(config_line + other_lines + line) fails Malformed {}
}

test "a bad step is refused, even on a sensor in no zone" {
  step = each(
    "5",
    "fail",
    "5:10",
    ":fail",
    "5::0",
    "5:10:0:",
    "5:fail:0",
    "5:silent",
    "silent:",
    "5:-1:0",
    "1000000001:fail",
    "1000000001:0:0",
    "0:1000000001:0",
    "0:0:1000000001",
  )

  expect parse("{config_line}{other_lines}sensor t {step}") fails Malformed {}
}

test "bytes that aren't text are malformed" {
  expect parse(concat([config_line, other_lines, "sensor ", [255]])) fails Malformed {}
}

fn step_of(step: model.Step) -> Step {
  match step {
    :answer(delay, speed, age) => :answer(delay * 1ms, Reading { speed, age: age * 1ms })
    :failure(delay) => :failure(delay * 1ms)
    :silent => :silent
  }
}

fn shuffled_lines(edit rng: random.Rng, text: Str) -> Text {
  var lines = text.lines()
  rng.shuffle(edit lines)
  lines.join("\n")
}

test "a drawn scenario keeps every zone and step, in any order of lines" (seed: u32) {
  var rng = random.new(seed)
  case = cases.draw(edit rng)
  parsed = parse(shuffled_lines(edit rng, case.file()))
  expect Map.of(parsed.site.zones, zone => (zone.name, zone.sensors)) == case.zones
  expect parsed.scripts.steps
    == Map.of_pairs(case.steps.map((sensor, steps) => (sensor, Deque.of(steps.map(step_of)))))
}

test "one bad line spoils a drawn scenario, wherever it stands" (seed: u32) {
  var rng = random.new(seed)
  case = cases.draw(edit rng)
  sensors = case.steps.keys()
  sensor = sensors[rng.below(sensors.size)]
  zone = case.zones.keys()[rng.below(case.zones.size)]
  bad_lines: List<Text> = [
    case.file().lines()[0],  // The same config again
    "zone {zone} {sensor}",
    "zone new {sensors.join(" ")} {sensor}",
    "zone new {sensors.join(" ")} ghost",
    "sensor {sensor}",
    "sensor new {"silent ".repeat(rng.below(100))}0:0",
    "rating ghost 2 1 1",
    "rating {zone} 2 1 1\nrating {zone} 3 1 1",
    "pause 0\npause 1",
    "{zone}",
  ]

  for line in bad_lines {
    expect parse(shuffled_lines(edit rng, case.file() + line)) fails Malformed {}
  }
}
