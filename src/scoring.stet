// Adds up a team's points and streak bonuses.
import ./question { Points }

const max_streak_bonus = 3

// `total` includes `bonus`. `streak` is how many questions in a row were right, up to the latest.
pub data Score { total: Int = 0, bonus: Int = 0, streak: Int = 0 }

// `wins` has an item for each question in order: its points if the team was right, or else none.
pub fn score(wins: [Points?]) -> Score {
  var total = 0, bonus = 0, streak = 0
  for win in wins {
    if win is some(points) {
      extra = min(streak, max_streak_bonus)
      total += points + extra
      bonus += extra
      streak += 1
    } else {
      streak = 0
    }
  }

  Score { total, bonus, streak }
}

pub data Standing { rank: Int, score: Score }

// Teams that are level share a rank, as in 1, 1, 3.
pub fn ranked(scores: [Score]) -> List<Standing> {
  scores.map(own => Standing {
    rank: 1 + scores.count(other => other.total > own.total),
    score: own,
  })
}
