// The proof that it makes no difference how late a ruling comes. The server never runs this.
part of quiz

// Plays the rest of the night twice, with one ruling made first and with it made last. Returns true
// if the same events were refused, and the standings are the same.
pub fn late_ruling_scores_the_same(
  start: Quiz,
  number: Int,
  spelling: Str,
  ruling: Ruling,
  meanwhile: [Event],
) -> Bool fails nothing {
  proved require 1 <= number <= start.board.rounds.size

  // If the host rules twice on the same answer, it does matter which ruling comes last.
  spec judged = start.board.rounds[number - 1]
  spec ruled = judged.meaning_of(spelling)
  proved require every event in meanwhile {
    not (event is :rule(other_number, other, _)
      and other_number == number
      and judged.meaning_of(other) == ruled)
  }

  claim result

  var at_once = copy start, late = copy start
  at_once.rule(number, spelling, ruling) catch _ { return true }
  for event in meanwhile {
    invariant late.follows(start)
    invariant differ_by_a_ruling(at_once, late, number - 1, ruled, ruling)

    if not apply_to_both(edit at_once, edit late, event, number - 1, proof_only(ruled), ruling) {
      return false
    }
  }

  late.rule(number, spelling, ruling) catch _ { return false }
  proof board.same_marks_give_same_standings(at_once.board, late.board)
  at_once.board.standings == late.board.standings
}

// The two are the same, except that in the first, one answer to one question has been ruled on.
spec fn differ_by_a_ruling(
  ruled: Quiz,
  unruled: Quiz,
  index: Int,
  answer: Meaning,
  ruling: Ruling,
) -> Bool {
  identical(ruled.open, unruled.open)
    and ruled.codes == unruled.codes
    and ruled.board.has_same_answers(unruled.board)
    and 0 <= index < unruled.board.rounds.size
    and unruled.board.rounds[index].marks.has(answer)
    and every i in 0..unruled.board.rounds.size {
      every meaning: Meaning {
        ruled.board.rounds[i].marks.get(meaning)
          == if i == index and meaning == answer {
            some(ruling.mark)
          } else {
            unruled.board.rounds[i].marks.get(meaning)
          }
      }
    }
}

// Returns true if both take the event, or both refuse it.
fn apply_to_both(
  edit ruled: Quiz,
  edit unruled: Quiz,
  event: Event,
  index: Int,
  answer: ProofOnly<Meaning>,
  ruling: Ruling,
) -> Bool {
  proved require differ_by_a_ruling(ruled, unruled, index, answer, ruling)
  proved require not (event is :rule(number, other, _)
    and number == index + 1
    and unruled.board.rounds[index].meaning_of(other) == answer)

  claim result
  claim unruled.follows(old unruled)
  claim differ_by_a_ruling(ruled, unruled, index, answer, ruling)

  is_alike = (ruled.apply(event) is none) == (unruled.apply(event) is none)
  prove ruled.board.has_same_answers(unruled.board) by { cases event }
  prove every i in old unruled.board.rounds.size..unruled.board.rounds.size {
    every meaning: Meaning {
      ruled.board.rounds[i].marks.get(meaning) == unruled.board.rounds[i].marks.get(meaning)
    }
  } by {
    round.first_marks_follow_from_answers(ruled.board.rounds[i], unruled.board.rounds[i])
  }

  is_alike
}
