// What a trial has found so far, and which pairs it has yet to compare.
import server/backend { User }
import ./access { Caller }
import ./growing { Variety }
import ./letters { count_pairs, Letter }
import ./ranking { Question }
import ./standings { Standing }
import ./state { State }

pub data Survey { varieties: List<Variety>, findings: List<Findings> }

// `scores` is none while they're hidden from the user.
pub data Findings { key question: Question, answers: Int, pairs: List<Coverage>, scores: Scores? }

// How many households have compared two varieties, and how many more have both and may yet answer.
pub data Coverage { one: Letter, other: Letter, compared: Int, awaited: Int }

pub data Scores { standings: List<Standing>, wins: List<Wins> }
pub data Wins { winner: Letter, loser: Letter, households: Int }

export query survey(user: User, db: State, trial_id: Text) -> Survey {
  caller = access.reader(user)
  _ = access.trial(db, caller, trial_id)
  Survey {
    varieties: growing.varieties_of(db, caller, trial_id, db.letters(trial_id)),
    findings: Question.all.map(question => findings_for(db, caller, trial_id, question)),
  }
}

fn findings_for(db: State, caller: Caller, trial_id: Str, question: Question) -> Findings {
  judged = access.trios_judged(db, trial_id, question)
  (compared, in_play) = (count_pairs(judged), count_pairs(access.trios_in_play(db, trial_id)))
  pairs = letters.all_pairs(db.letters(trial_id)).map(pair => {
    count = compared.get(pair) else 0
    Coverage {
      one: pair.0,
      other: pair.1,
      compared: count,
      awaited: (in_play.get(pair) else 0) - count,
    }
  })

  Findings {
    question,
    answers: judged.size,
    pairs,
    scores: scores_for(db, caller, trial_id, question),
  }
}

fn scores_for(db: State, caller: Caller, trial_id: Str, question: Question) -> Scores? {
  wins = ranking.tally(try access.rankings(db, caller, trial_id, question))

  // The tally is in the order of the households, so unsorted it would give away one's whole answer.
  in_order = wins.keys().sorted()
  Scores {
    standings: standings.of(db.letters(trial_id), wins),
    wins: in_order.map(it => Wins { winner: it.0, loser: it.1, households: wins[it] }),
  }
}
