// Reads what an answer means, and gives that its first mark.
import ./numbers { Number }
import ./ordering
import ./question { Kind, Solution }
import ./words/normalizing { normalize }
import ./words/spelling

pub table Mark | is_right: Bool {
  right        | true
  typo         | true
  doubtful     | false  // It scores nothing unless the host accepts it.
  wrong        | false
  accepted     | true
  rejected     | false
}

// Answers with the same Meaning count as identical. Marking never sees how one was typed.
pub type Meaning = words(Text) | number(Number) | order(letters: Text)

// An answer that isn't of the kind that was asked for, such as "a dozen", is read as words.
pub fn meaning_of(kind: Kind, answer: Str) -> Meaning {
  // Two orderings are identical if they have the same letters, and two numbers if they're equal.
  spec typed = ordering.typed_letters(answer.bytes)
  claim if kind is :order(items) and ordering.is_order(typed, items.size) {
    result is :order(letters) and letters.bytes == typed
  } else if kind is :number and numbers.read(answer) is some(value) {
    result == :number(value)
  } else {
    result == :words(normalize(answer))
  }

  match kind {
    :word => {}
    :number => if numbers.read(answer) is some(value) { return :number(value) }
    :order(items) => if ordering.read(answer, items.size) is some(letters) {
      return :order(letters)
    }
  }

  :words(normalize(answer))
}

pub fn mark(meaning: Meaning, solution: Solution) -> Mark {
  // Only the host accepts or rejects.
  claim result is not :accepted | :rejected

  claim if solution is :number(value, margin) {
    result
      == if meaning is not :number(guess) {
        Mark.doubtful
      } else if value.units - margin.units <= guess.units <= value.units + margin.units {
        :right
      } else {
        :wrong
      }
  }

  claim if solution is :order(letters) {
    result
      == if meaning is not :order(guess) {
        Mark.doubtful
      } else if guess == letters {
        :right
      } else {
        :wrong
      }
  }

  match solution {
    :word(spellings) => {
      :words(answer) = meaning else panic("an answer to a word question is read as words")
      spelling.mark(answer, spellings)
    }
    :number(value, margin) => {
      :number(guess) = meaning else return :doubtful
      if numbers.is_within(guess, value, margin) { :right } else { :wrong }
    }
    :order(letters) => {
      :order(guess) = meaning else return :doubtful
      if guess == letters { :right } else { :wrong }
    }
  }
}
