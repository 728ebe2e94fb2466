// A round is a question that has closed.
import ./question { Question }

pub type Round { pub readonly question: Question }

pub fn Round.new(question: Question) -> Round { Round { question } }
