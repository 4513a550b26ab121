// Where the sensors' tasks leave their outcomes for the monitor. A round can start before the last
// one's outcomes are all in, so each round has its own sheet. Sensors go by their positions.
import tasks { Notify }
import ./rules { Outcome }

// It's woken when a sheet gets its last outcome.
pub const round_complete = Notify.new()

pub type Sheets { sensor_count: Size, by_round: Map<Int, Sheet> = Map() }

type Sheet { deadline: MonotonicTime, outcomes: List<Outcome?>, missing: Int }

pub shared port Tally = Sheets { open, is_open, deadline_of, record, is_complete, close }

// What's on a round's sheet, if it's open.
spec fn Sheets.entries(self, round: Int) -> [Outcome?] {
  if @by_round.get(round) is some(sheet) { sheet.outcomes } else { [] }
}

spec fn has_same_other_rounds(now: Sheets, before: Sheets, round: Int) -> Bool {
  every other: Int {
    other == round or now.entries(other) == before.entries(other)
  }
}

pub fn Sheets.new(sensor_count: Size) -> Sheets {
  claim every round: Int { result.entries(round).is_empty() }

  Sheets { sensor_count }
}

fn Sheets.open(edit self, round: Int, deadline: MonotonicTime) {
  claim every entry in @entries(round) { entry is none }
  claim has_same_other_rounds(self, old self, round)

  outcomes = List.filled<Outcome?>(@sensor_count, none)
  @by_round[round] = Sheet { deadline, outcomes, missing: @sensor_count }
}

fn Sheets.is_open(self, round: Int) -> Bool { @by_round.has(round) }

fn Sheets.deadline_of(self, round: Int) -> MonotonicTime { @by_round[round].deadline }

fn Sheets.record(edit self, round: Int, position: Int, outcome: Outcome) {
  claim @entries(round).size == (old self).entries(round).size
  claim every index, entry in @entries(round) {
    entry == if index == position { outcome } else { (old self).entries(round)[index] }
  }

  claim has_same_other_rounds(self, old self, round)

  edit sheet = @by_round[round]
  sheet.outcomes[position] = outcome
  sheet.missing -= 1
  if sheet.missing == 0 { round_complete.wake_all() }
}

fn Sheets.is_complete(self, round: Int) -> Bool { @by_round[round].missing == 0 }

fn Sheets.close(edit self, round: Int) -> List<Outcome> {
  claim result.size == (old self).entries(round).size
  claim every index, outcome in result { (old self).entries(round)[index] == outcome }
  claim @entries(round).is_empty() and has_same_other_rounds(self, old self, round)

  sheet = @by_round.swap_remove(round) else panic("only an open round is closed")
  sheet.outcomes.map(entry => entry else panic("only a complete round is closed"))
}
