// A round is a question that has closed, with the teams' answers and their marks.
import ./marking { Mark, Meaning }
import ./question { Points, Question, Solution, Spelling }
import ./refusal { Refusal }
import ./teams { TeamId }

pub data Answer { spelling: Spelling, meaning: Meaning }

pub type Round {
  pub readonly question: Question,
  pub readonly answers: Map<TeamId, Answer> = Map(),

  // A mark belongs to a meaning and not to a team, so identical answers can't be marked apart.
  pub readonly marks: Map<Meaning, Mark> = Map(),
}
  claim every _, answer in @answers {
    answer.meaning == marking.meaning_of(@question.prompt.kind, answer.spelling)
  }
  claim every _, answer in @answers { @marks.has(answer.meaning) }
  claim every meaning, _ in @marks {
    any _, answer in @answers { answer.meaning == meaning }
  }

pub spec fn Round.meaning_of(self, spelling: Str) -> Meaning {
  marking.meaning_of(@question.prompt.kind, spelling)
}

// True until the host rules.
pub spec fn Round.has_first_marks(self) -> Bool {
  every meaning, mark in @marks { mark == marking.mark(meaning, @question.solution) }
}

pub proof fn first_marks_follow_from_answers(one: Round, other: Round) {
  require one.has_first_marks() and other.has_first_marks() and one.question == other.question
  require every team: TeamId { one.answers.get(team) == other.answers.get(team) }

  claim every meaning: Meaning { one.marks.get(meaning) == other.marks.get(meaning) }
}

// This is about any Round at all, so it holds after every ruling too.
pub proof fn identical_answers_get_identical_marks(round: Round, one: TeamId, other: TeamId) {
  require round.answers.get(one) is some(first)
    and round.answers.get(other) is some(second)
    and (first.spelling == second.spelling or first.meaning == second.meaning)

  claim round.mark_of(one) is not none
  claim round.mark_of(one) == round.mark_of(other)
  claim round.win(one) == round.win(other)
}

pub fn Round.new(question: Question) -> Round { Round { question } }

pub fn Round.hand_in(edit self, team: TeamId, spelling: Spelling) {
  proved require not @answers.has(team)

  meaning = marking.meaning_of(@question.prompt.kind, spelling)
  if not @marks.has(meaning) { @marks[meaning] = marking.mark(meaning, @question.solution) }
  @answers[team] = Answer { spelling, meaning }
}

// Returns none if the team gave no answer.
pub fn Round.mark_of(self, team: TeamId) -> Mark? {
  claim result == if @answers.get(team) is some(given) { @marks.get(given.meaning) } else { none }

  answer = try @answers.get(team)
  @marks[answer.meaning]
}

// The question's points, if the team's answer counts as right.
pub fn Round.win(self, team: TeamId) -> Points? {
  claim if @mark_of(team) is some(:right | :typo | :accepted) {
    result == @question.prompt.points
  } else {
    result is none
  }

  mark = try @mark_of(team)
  if mark.is_right { @question.prompt.points } else { none }
}

// The teams that gave identical answers, of which `answer` is one.
pub data Group { answer: Answer, size: Int, mark: Mark }

// The doubtful groups come first, since they're the ones that wait for the host.
pub fn Round.groups(self) -> List<Group> {
  // Every answer is in just one group, and each group has the mark and the number of its answers.
  claim every _, answer in @answers {
    result.count(group => group.answer.meaning == answer.meaning) == 1
  }

  claim every group in result { @marks.get(group.answer.meaning) == group.mark }
  claim every group in result {
    group.size == @answers.entry_list().count(entry => entry.value.meaning == group.answer.meaning)
  }

  claim every group in result {
    any _, answer in @answers { answer == group.answer }
  }

  claim every i in 1..result.size {
    result[i - 1].mark is :doubtful or result[i].mark is not :doubtful
  }

  var groups = Map<Meaning, Group>()
  for _, answer in @answers {
    invariant every meaning, group in groups {
      group.answer.meaning == meaning
        and @marks.get(meaning) == group.mark
        and any _, given in @answers { given == group.answer }
    }

    invariant every meaning: Meaning {
      groups.values().count(group => group.answer.meaning == meaning)
        == if groups.has(meaning) { 1 } else { 0 }
    }

    invariant every team, given in @answers { _rest.has(team) or groups.has(given.meaning) }
    invariant every meaning: Meaning {
      (groups.get(meaning)?.size else 0)
          + _rest.entry_list().count(entry => entry.value.meaning == meaning)
        == @answers.entry_list().count(entry => entry.value.meaning == meaning)
    }

    groups.get_or_insert(answer.meaning, Group {
      answer,
      size: 0,
      mark: @marks[answer.meaning],
    }).size += 1
  }

  groups.values().sorted_by(group => group.mark is not :doubtful)
}

// ## Rulings

pub table Ruling | mark: Mark {
  accept         | :accepted
  reject         | :rejected
}

// Gives a new mark to every answer that's identical to this one.
pub fn Round.rule(edit self, spelling: Str, ruling: Ruling) {
  spec ruled = marking.meaning_of(old @question.prompt.kind, spelling)

  claim succeeds == (old @marks).has(ruled)
  claim identical(self, Round { ..old self, marks: @marks })
  claim every team: TeamId {
    if @answers.get(team) is some(answer) and answer.meaning == ruled {
      @mark_of(team) == ruling.mark
    } else {
      @mark_of(team) == (old self).mark_of(team)
    }
  }

  meaning = marking.meaning_of(@question.prompt.kind, spelling)
  if not @marks.has(meaning) { fail Refusal.no_such_answer }
  @marks[meaning] = ruling.mark
}

// ## Corrections

// The mark that this answer is to have, once the question has that solution.
pub spec fn Round.mark_against(self, solution: Solution, meaning: Meaning) -> Mark? {
  mark = try @marks.get(meaning)
  if mark is :accepted | :rejected { mark } else { marking.mark(meaning, solution) }
}

// Marks the answers afresh, apart from those that the host has ruled on. If a correction undid a
// ruling, the scores would depend on whether that had been made at once or late.
pub fn Round.correct(edit self, solution: Solution) {
  claim @question.solution == solution and @question.prompt == old @question.prompt
  claim identical(@answers, old @answers)
  claim every meaning: Meaning {
    @marks.get(meaning) == (old self).mark_against(solution, meaning)
  }

  // Unless the host has ruled, no trace of the mistake is left.
  claim if (old self).has_first_marks() { @has_first_marks() }

  @question.solution = solution
  for meaning, edit mark in @marks {
    if mark is not :accepted | :rejected { mark = marking.mark(meaning, solution) }
  }
}

// ## Saving

pub data SavedAnswer { spelling: Spelling, mark: Mark }

// The answers keep their order, which decides each group's spelling and place.
pub data SavedRound { question: Question, answers: Map<TeamId, SavedAnswer> }

pub fn Round.saved(self) -> SavedRound {
  claim result.question == @question
  claim every team: TeamId {
    result.answers.get(team)?.spelling == @answers.get(team)?.spelling
      and result.answers.get(team)?.mark == @mark_of(team)
  }

  var answers = Map<TeamId, SavedAnswer>()
  for team, answer in @answers {
    answers[team] = SavedAnswer { spelling: answer.spelling, mark: @marks[answer.meaning] }
  }

  SavedRound { question: @question, answers }
}

// Answers that an earlier server saved apart may be identical now. They share the mark that's
// highest here, which is one that scores if any does, and otherwise a ruling.
table precedence(mark: Mark) -> Int {
  :accepted => 5
  :right    => 4
  :typo     => 3
  :rejected => 2
  :doubtful => 1
  :wrong    => 0
}

pub fn SavedRound.restored(self) -> Round {
  claim result.question == @question
  claim every team: TeamId {
    result.answers.get(team)?.spelling == @answers.get(team)?.spelling
  }

  claim every meaning, mark in result.marks {
    any _, saved in @answers {
      result.meaning_of(saved.spelling) == meaning and saved.mark == mark
    }
  }

  // No answer that scored stops scoring.
  claim every _, saved in @answers {
    if saved.mark.is_right {
      result.marks.get(result.meaning_of(saved.spelling))?.is_right == true
    }
  }

  var answers = Map<TeamId, Answer>(), marks = Map<Meaning, Mark>()
  for team, saved in @answers {
    meaning = marking.meaning_of(@question.prompt.kind, saved.spelling)
    edit mark = marks.get_or_insert(meaning, saved.mark)
    if precedence(saved.mark) > precedence(mark) { mark = saved.mark }
    answers[team] = Answer { spelling: saved.spelling, meaning }
  }

  Round { question: @question, answers, marks }
}

// Returns true if the team's answer and mark come back the same. The server never runs this.
pub fn saving_keeps_every_mark(round: Round, team: TeamId) -> Bool {
  claim result

  back = round.saved().restored()
  back.question == round.question
    and back.answers.get(team) == round.answers.get(team)
    and back.mark_of(team) == round.mark_of(team)
}
