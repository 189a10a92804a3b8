// What a trial has found so far, and which pairs it has yet to compare.
part proofs/results

import server/backend { User }
import ./access { Caller }
import ./growing { Variety }
import ./letters { count_pairs, Letter, Pair, Trio }
import ./ranking { HeadToHead, Question, Ranking }
import ./standings { Standing }
import ./state { SavedAnswer, State }

pub data Survey { varieties: List<Variety>, findings: List<Findings> }

// `from_paper` counts some of the `answers`. `scores` is none while they're hidden from the user.
pub data Findings {
  key question: Question,
  answers: Int,
  from_paper: Int,
  pairs: List<Coverage>,
  scores: Scores?,
}

// Whether two varieties have been compared, by how many households, and how many more have both and
// may yet answer. The counts are none while the scores are hidden, since they add up to each
// letter's households, which can be matched with an earlier season's.
pub data Coverage { one: Letter, other: Letter, is_compared: Bool, compared: Int?, awaited: Int? }

pub data Scores { standings: List<Standing>, wins: List<Wins> }
pub data Wins { winner: Letter, loser: Letter, households: Int }

export query survey(user: User, db: State, trial_id: Text) -> Survey {
  claim if succeeds and db.is_valid() {
    every it in result.findings { it.match_answers(db, trial_id) }
  }

  // Until the trial closes, only its coordinator is sent a score or a count for a letter or a pair.
  claim if succeeds {
    every it in result.findings {
      it.gives_counts(access.reader(user).is_in_the_know(db, trial_id))
    }
  }

  claim if succeeds { result.findings.map(it => it.question) == Question.all }
  claim if succeeds { growing.are_named_if_closed(result.varieties, db, trial_id) }

  caller = access.reader(user)
  _ = access.trial(db, caller, trial_id)
  Survey {
    varieties: growing.varieties_of(db, caller, trial_id, db.letters(trial_id)),
    findings: Question.all.map(question => findings_for(db, caller, trial_id, question)),
  }
}

fn findings_for(db: State, caller: Caller, trial_id: Str, question: Question) -> Findings {
  claim result.question == question
  claim if db.is_valid() { result.match_answers(db, trial_id) }
  claim result.gives_counts(caller.is_in_the_know(db, trial_id))

  judged = access.trios_judged(db, trial_id, question)
  spec saved = db.saved_answers(trial_id, question)
  prove every it: Pair {
    if db.is_valid() and it.0 < it.1 {
      judged.count(trio => trio.has(it.0) and trio.has(it.1)) == comparisons(saved, it.0, it.1)
    }
  } by {
    trios_count_comparisons(saved, judged, it)
  }

  scores = scores_for(db, caller, trial_id, question)
  Findings {
    question,
    answers: judged.size,
    from_paper: count_from_paper(db, trial_id, question),
    pairs: coverage_of(db, trial_id, judged, with_counts: scores is not none),
    scores,
  }
}

fn count_from_paper(db: State, trial_id: Str, question: Question) -> Int {
  claim result == paper_answers(db, trial_id, question)

  db.answer_keys(trial_id, question).count(key => db.is_on_paper(trial_id, key.1))
}

fn coverage_of(db: State, trial_id: Str, judged: [Trio], with_counts: Bool) -> List<Coverage> {
  claim has_every_pair(result, db, trial_id)
  claim every it in result {
    it.one < it.other
      and it.agrees_with(judged.count(trio => trio.has(it.one) and trio.has(it.other)))
      and it.gives_counts(with_counts)
  }

  (compared, in_play) = (count_pairs(judged), count_pairs(access.trios_in_play(db, trial_id)))
  letters.all_pairs(db.letters(trial_id)).map(pair => {
    count = compared.get(pair) else 0
    Coverage {
      one: pair.0,
      other: pair.1,
      is_compared: count > 0,
      compared: if with_counts { count } else { none },
      awaited: if with_counts { (in_play.get(pair) else 0) - count } else { none },
    }
  })
}

fn scores_for(db: State, caller: Caller, trial_id: Str, question: Question) -> Scores? {
  spec saved = db.saved_answers(trial_id, question)
  claim (result is not none) == caller.is_in_the_know(db, trial_id)
  claim if result is some(scores) { scores.match_answers(saved) }
  claim if result is some(scores) { scores.place_every_variety(db, trial_id) }

  rankings = try access.rankings(db, caller, trial_id, question)
  wins = ranking.tally(rankings)
  prove every it: Pair { (wins.get(it) else 0) == preferences(saved, it.0, it.1) } by {
    rankings_count_preferences(saved, rankings, it)
  }

  listed = db.letters(trial_id)
  ranked = standings.of(listed, wins)
  prove every it in ranked { adds_up(it, ranked, saved) } by {
    totals_count_preferences(saved, wins, listed, ranked, it.letter)
  }

  Scores { standings: ranked, wins: in_order(wins) }
}

// The tally is in the order of the households, so unsorted it would give away one's whole answer.
fn in_order(wins: Map<HeadToHead, Size>) -> List<Wins> {
  claim every it in result { wins.get((it.winner, it.loser)) == it.households }
  claim every pair in wins.keys() {
    any it in result { it.winner == pair.0 and it.loser == pair.1 }
  }

  claim every i in 1..result.size {
    (result[i - 1].winner, result[i - 1].loser) <= (result[i].winner, result[i].loser)
  }

  wins.keys().sorted().map(it => Wins { winner: it.0, loser: it.1, households: wins[it] })
}

// ## What the claims mean, in terms of the saved answers

spec fn Findings.match_answers(self, db: State, trial_id: Str) -> Bool {
  saved = db.saved_answers(trial_id, @question)
  @answers == saved.size
    and @from_paper == paper_answers(db, trial_id, @question)
    and has_every_pair(@pairs, db, trial_id)
    and (every it in @pairs { it.agrees_with(comparisons(saved, it.one, it.other)) })
    and (if @scores is some(scores) {
      scores.match_answers(saved) and scores.place_every_variety(db, trial_id)
    } else {
      db.trials.row(trial_id)?.stage != :closed
    })
}

spec fn Coverage.agrees_with(self, households: Int) -> Bool {
  @is_compared == (households > 0) and (@compared is none or @compared == households)
}

// It has every score and count if they're shown, and none at all if they aren't.
spec fn Findings.gives_counts(self, are_shown: Bool) -> Bool {
  (@scores is not none) == are_shown and every it in @pairs { it.gives_counts(are_shown) }
}

spec fn Coverage.gives_counts(self, are_shown: Bool) -> Bool {
  (@compared is not none) == are_shown and (@awaited is not none) == are_shown
}

spec fn paper_answers(db: State, trial_id: Str, question: Question) -> Int {
  db.saved_answers(trial_id, question)
    .count(row => { db.households.row((trial_id, row.0.1))?.card is not none })
}

spec fn has_every_pair(pairs: [Coverage], db: State, trial_id: Str) -> Bool {
  every pair: Pair {
    (any it in pairs { it.one == pair.0 and it.other == pair.1 })
      == (pair.0 < pair.1
        and db.packets.row((trial_id, pair.0)) is not none
        and db.packets.row((trial_id, pair.1)) is not none)
  }
}

spec fn Scores.match_answers(self, saved: [SavedAnswer]) -> Bool {
  (every it in @wins { it.households == preferences(saved, it.winner, it.loser) })
    and (every it in @standings { adds_up(it, @standings, saved) })
    and every pair: Pair {
      if preferences(saved, pair.0, pair.1) > 0 {
        any it in @wins { it.winner == pair.0 and it.loser == pair.1 }
      }
    }
}

spec fn Scores.place_every_variety(self, db: State, trial_id: Str) -> Bool {
  standings.are_placed_fairly(@standings) and every letter: Letter {
    @standings.map(it => it.letter).has(letter) == (db.packets.row((trial_id, letter)) is not none)
  }
}

spec fn adds_up(own: Standing, all: [Standing], saved: [SavedAnswer]) -> Bool {
  own.won == all.sum(other => preferences(saved, own.letter, other.letter))
    and own.lost == all.sum(other => preferences(saved, other.letter, own.letter))
}

// How many of these answers put one variety above the other.
spec fn preferences(saved: [SavedAnswer], winner: Letter, loser: Letter) -> Int {
  saved.count(row => state.unsealed(row.1) is some(answer) and answer.prefers(winner, loser))
}

spec fn comparisons(saved: [SavedAnswer], one: Letter, other: Letter) -> Int {
  preferences(saved, one, other) + preferences(saved, other, one)
}
