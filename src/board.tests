import ./rules { Outcome }
import ./site { Config }

const still: Outcome = :answered(0, 0s)
const breeze: Outcome = :answered(120, 0s)
const gale: Outcome = :answered(200, 0s)
const too_old: Outcome = :answered(0, 9s)

fn round_of(x: Outcome, y: Outcome, z: Outcome) -> Outcomes {
  Map.of_pairs([("x", x), ("y", y), ("z", z)])
}

fn board_of(take zones: List<Zone>, need: Int = 1) -> Board {
  rating = Rating { stop: 150, calm: 100, need }
  config = Config { rounds: 9, period: 1s, rating, max_age: 5s }
  Board.new(Site { config, zones })
}

fn two_zones(need: Int) -> Board {
  board_of([Zone { name: "b", sensors: ["z", "y", "x"] }, Zone { name: "a", sensors: ["y"] }], need)
}

test "zones start stopped, and sort in byte order" {
  names: List<Text> = ["a9", "a10", "a-", "a", "0"]
  board = board_of(names.map(name => Zone { name, sensors: ["x"] }))
  sorted = ["0", "a", "a-", "a10", "a9"]
  expect board.startup_lines() == sorted.map(name => "0 STOP {name} startup\n").join("")
  expect board.end_lines() == sorted.map(name => "END {name} stopped\n").join("")
}

test "only changes are reported, and a stop lists just the unsafe sensors" {
  var board = two_zones(need: 2)
  calm = round_of(still, still, still)
  expect board.judge(1, calm) == ""
  expect board.judge(2, calm) == "2 CLEAR a\n2 CLEAR b\n"

  storm = round_of(gale, breeze, too_old)
  expect board.judge(3, storm) == "3 STOP b x=wind,z=stale\n"
  expect board.judge(4, storm) == ""
  expect board.judge(5, calm) == ""
  expect board.end_lines() == "END a open\nEND b stopped\n"
}

test "a stop lists every cause, however many there are" {
  sensors = List.filled_by(300, index => "s{index.zero_pad(3)}")
  var board = board_of([Zone { name: "a", sensors: sensors.reversed() }])
  calm: Outcomes = Map.of(sensors, sensor => (sensor, still))
  storm: Outcomes = Map.of(sensors, sensor => (sensor, gale))
  expect board.judge(1, calm) == "1 CLEAR a\n"
  expect board.judge(2, storm) == "2 STOP a {sensors.join("=wind,")}=wind\n"
}
