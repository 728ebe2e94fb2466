// Adds up a team's points and streak bonuses.
import ./question { Points }

const max_streak_bonus = 3

// `total` includes `bonus`. `streak` is how many questions in a row were right, up to the latest.
pub data Score { total: Int = 0, bonus: Int = 0, streak: Int = 0 }

// How many questions in a row were right, ending with the last.
spec fn streak_of(wins: [Points?]) -> Int {
  claim result >= 0

  if wins.last() is some(some(_)) { streak_of(wins[..wins.size - 1]) + 1 } else { 0 }
}

// Each right answer earns a point for every right answer that came straight before it, up to three.
spec fn bonus_of(wins: [Points?]) -> Int {
  last = wins.last() else return 0
  earlier = wins[..wins.size - 1]
  bonus_of(earlier) + if last is none { 0 } else { min(streak_of(earlier), 3) }
}

spec fn total_of(wins: [Points?]) -> Int { wins.sum(win => win else 0) + bonus_of(wins) }

// Having more answers accepted can never cost a team points.
pub proof fn more_wins_never_cost_points(fewer: [Points?], more: [Points?]) {
  require fewer.size == more.size
  require every i in 0..fewer.size { fewer[i] is none or fewer[i] == more[i] }

  claim total_of(fewer) <= total_of(more)
  claim streak_of(fewer) <= streak_of(more)

  if fewer.size > 0 {
    more_wins_never_cost_points(fewer[..fewer.size - 1], more[..more.size - 1])
  }
}

// `wins` has an item for each question in order: its points if the team was right, or else none.
pub fn score(wins: [Points?]) -> Score {
  claim result.total == total_of(wins)
  claim result.bonus == bonus_of(wins) and result.streak == streak_of(wins)

  var total = 0, bonus = 0, streak = 0
  for index, win in wins {
    invariant bonus == bonus_of(wins[..index]) and streak == streak_of(wins[..index])

    if win is some(points) {
      extra = min(streak, max_streak_bonus)
      total += points + extra
      bonus += extra
      streak += 1
    } else {
      streak = 0
    }
  }

  Score { total, bonus, streak }
}

pub data Standing { rank: Int, score: Score }

// Teams that are level share a rank, as in 1, 1, 3.
pub spec fn is_ranked(standings: [Standing]) -> Bool {
  scores = standings.map(standing => standing.score)
  every own in standings {
    own.rank == 1 + scores.count(other => other.total > own.score.total)
  }
}

pub fn ranked(scores: [Score]) -> List<Standing> {
  claim result.map(standing => standing.score) == scores
  claim is_ranked(result)

  scores.map(own => Standing {
    rank: 1 + scores.count(other => other.total > own.total),
    score: own,
  })
}
