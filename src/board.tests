import ./rules { SensorResult }

fn round_of(x: SensorResult, y: SensorResult, z: SensorResult) -> Results {
  Map.of_pairs([("x", x), ("y", y), ("z", z)])
}

fn two_zones() -> Board {
  Board.new([Zone { name: "b", sensors: ["z", "y", "x"] }, Zone { name: "a", sensors: ["y"] }])
}

test "zones start stopped, and sort in byte order" {
  names: List<Text> = ["a9", "a10", "a-", "a", "0"]
  board = Board.new(names.map(name => Zone { name, sensors: ["x"] }))
  sorted = ["0", "a", "a-", "a10", "a9"]
  expect board.startup_lines() == sorted.map(name => "0 STOP {name} startup\n").join("")
  expect board.end_lines() == sorted.map(name => "END {name} stopped\n").join("")
}

test "only changes are reported, and a stop lists just the unsafe sensors" {
  var board = two_zones()
  calm = round_of(:calm, :calm, :calm)
  expect board.judge(1, calm, need: 2) == ""
  expect board.judge(2, calm, need: 2) == "2 CLEAR a\n2 CLEAR b\n"

  storm = round_of(:unsafe(:wind), :breezy, :unsafe(:stale))
  expect board.judge(3, storm, need: 2) == "3 STOP b x=wind,z=stale\n"
  expect board.judge(4, storm, need: 2) == ""
  expect board.judge(5, calm, need: 2) == ""
  expect board.end_lines() == "END a open\nEND b stopped\n"
}

test "a stop lists every cause, however many there are" {
  sensors = List.filled_by(300, index => "s{index.zero_pad(3)}")
  var board = Board.new([Zone { name: "a", sensors: sensors.reversed() }])
  calm: Results = Map.of(sensors, sensor => (sensor, :calm))
  storm: Results = Map.of(sensors, sensor => (sensor, :unsafe(:wind)))
  expect board.judge(1, calm, need: 1) == "1 CLEAR a\n"
  expect board.judge(2, storm, need: 1) == "2 STOP a {sensors.join("=wind,")}=wind\n"
}
