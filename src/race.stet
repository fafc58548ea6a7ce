// Two balls, and which of them wins.
import ./physics { Outcome, Run }
import ./track { Ramp, Section }

pub table Side | title: Str {
  red          | "Red"
  blue         | "Blue"
}

pub fn Side.other(self) -> Side {
  claim result != self

  if self is :red { :blue } else { :red }
}

// The place for one piece.
pub data Slot { side: Side, section: Section }

pub data Race { red: Ramp, blue: Ramp }

pub fn Race.ramp(self, side: Side) -> Ramp {
  if side is :red { @red } else { @blue }
}

pub fn Race.run(self, side: Side) -> Run { physics.roll(@ramp(side)) }

pub fn Race.winner(self) -> Side? {
  // Each side is judged by the ball on its own ramp.
  claim (result == :red) == beats(physics.roll(@red).outcome, physics.roll(@blue).outcome)
  claim (result == :blue) == beats(physics.roll(@blue).outcome, physics.roll(@red).outcome)

  winner(@run(:red).outcome, @run(:blue).outcome)
}

spec fn beats(ball: Outcome, rival: Outcome) -> Bool {
  ball is :finished(time) and not (rival is :finished(rival_time) and rival_time <= time)
}

// Returns none for a draw, which is a dead heat or a race that neither ball finishes.
pub fn winner(red: Outcome, blue: Outcome) -> Side? {
  claim (result == :red) == beats(red, blue)
  claim (result == :blue) == beats(blue, red)

  match (red, blue) {
    (:finished(red_time), :finished(blue_time)) if red_time < blue_time => :red
    (:finished(red_time), :finished(blue_time)) if blue_time < red_time => :blue
    (:finished(_), :stalled(_)) => :red
    (:stalled(_), :finished(_)) => :blue
    (:finished(_), :finished(_)) | (:stalled(_), :stalled(_)) => none
  }
}

// How far a ball is ahead of its rival. Being the only one to finish outranks any lead in time, so
// `finishes` comes first. It's 1 if only this ball finishes, -1 if only its rival does, and else 0.
pub data Lead { finishes: Int, time: Int }

pub Lead is Ordered

const no_lead = Lead { finishes: 0, time: 0 }

// A ball that doesn't finish has no time.
pub fn lead(own_time: Int?, rival_time: Int?) -> Lead {
  match (own_time, rival_time) {
    (some(own), some(rival)) => Lead { finishes: 0, time: rival - own }
    (some(_), none) => Lead { finishes: 1, time: 0 }
    (none, some(_)) => Lead { finishes: -1, time: 0 }
    (none, none) => no_lead
  }
}

pub fn Race.lead(self, side: Side) -> Lead {
  claim never panics
  claim terminates

  // A side leads exactly when it wins, and trails exactly when it loses.
  claim (result > no_lead) == (@winner() == side)
  claim (result < no_lead) == (@winner() == side.other())

  // The lead is the gap between the two times, unless a ball stalls.
  claim match (@run(side).outcome, @run(side.other()).outcome) {
    (:finished(own), :finished(rival)) => result.finishes == 0 and result.time == rival - own
    else => result.time == 0 and -1 <= result.finishes <= 1
  }

  lead(@run(side).outcome.time(), @run(side.other()).outcome.time())
}

// Leads are ordered by their gaps in time, below any win by a stall, and those are all equal.
pub proof fn wider_wins_lead_by_more(a: Race, side_a: Side, b: Race, side_b: Side) {
  require a.winner() == side_a, b.winner() == side_b
  claim (a.lead(side_a) > b.lead(side_b))
    == match (a.run(side_a.other()).outcome, b.run(side_b.other()).outcome) {
      (:finished(_), :finished(_)) => a.lead(side_a).time > b.lead(side_b).time
      (:stalled(_), :finished(_)) => true
      (_, :stalled(_)) => false
    }
}

// There's no contest once a ball has stalled.
pub type Standing = ahead(Side, time: Int) | level | no_contest

pub fn Race.standing_after(self, section: Section) -> Standing {
  red = @run(:red).splits.get(section + 1) else return :no_contest
  blue = @run(:blue).splits.get(section + 1) else return :no_contest
  if red.time == blue.time { return :level }
  :ahead(if red.time < blue.time { :red } else { :blue }, (red.time - blue.time).abs())
}

// Whether the side wins one race, and its rival doesn't win the other as widely.
spec fn outdoes(side: Side, own: Race, other: Race) -> Bool {
  own.winner() == side
    and (other.winner() != side.other() or own.lead(side) > other.lead(side.other()))
}

// A match is two races, and the greater lead takes it. Returns none if they cancel out.
pub fn match_winner(first: Race, second: Race) -> Side? {
  claim every side: Side {
    (result == side) == (outdoes(side, first, second) or outdoes(side, second, first))
  }

  red = first.lead(:red)
  blue = second.lead(:blue)
  if red > blue { :red } else if blue > red { :blue } else { none }
}
