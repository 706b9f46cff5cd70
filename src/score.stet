// A score, whether it's a match's or a member's prediction of one.
import json { Json }
import sql { Row }

pub type Goals = Int where 0 <= it <= 999
pub data Score is Json { home: Goals, away: Goals }

pub Score is Row {
  home as "home_goals"
  away as "away_goals"
}

pub type Side = home | away
pub Side is Json

// Returns none if that side already has as many goals as a score can hold.
pub fn Score.after_goal(self, side: Side) -> Score? {
  claim (result is none) == (if side is :home { @home == 999 } else { @away == 999 })
  claim if result is some(next) {
    next.home == @home + Int(side is :home) and next.away == @away + Int(side is :away)
  }

  match side {
    :home => Score { ..self, home: try Goals.of(@home + 1) }
    :away => Score { ..self, away: try Goals.of(@away + 1) }
  }
}

type Outcome = home_win | draw | away_win

fn Score.outcome(self) -> Outcome {
  if @home > @away { :home_win } else if @home < @away { :away_win } else { :draw }
}

pub fn Score.has_outcome_of(self, other: Score) -> Bool {
  claim result == ((@home - @away).sign() == (other.home - other.away).sign())

  @outcome() == other.outcome()
}

expect Score { home: 1, away: 0 }.has_outcome_of(Score { home: 4, away: 2 })
expect Score { home: 0, away: 0 }.has_outcome_of(Score { home: 2, away: 2 })
expect not Score { home: 1, away: 0 }.has_outcome_of(Score { home: each(0, 1), away: 1 })
