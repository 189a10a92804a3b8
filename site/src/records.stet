// Each pair's head-to-head record for one question, for the grid and the spreadsheet.
import ../../src/results { Findings }

pub type Records { wins: Map<(Text, Text), Int> }  // by the winner's letter and the loser's

// Every record is 0–0 while the scores are hidden.
pub fn Records.of(findings: Findings) -> Records {
  var wins = Map<(Text, Text), Int>()
  for it in findings.scores?.wins else [] { wins[(it.winner, it.loser)] = it.households }
  Records { wins }
}

// How many households put `one` above `other`, and how many put it below.
pub fn Records.won_and_lost(self, one: Text, other: Text) -> (Int, Int) {
  (@wins.get((one, other)) else 0, @wins.get((other, one)) else 0)
}
