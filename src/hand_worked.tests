// A slow model of marking, for work without cases.
import ./marking { Outcome }

// What a line means under one reading of 1/2x. All values are in halves.
data Meaning { solutions: List<Int>, zeros: List<Int> = [] }

// Each line's meaning is worked out by hand, so the model below shares nothing with the code.
pub type Sample =
  | linear
  | square
  | fraction
  | half_x
  | over_x
  | half_x_below
  | two
  | both_twos
  | worked_out
  | nothing
  | unreadable
  | radical

pub fn Sample.text(self) -> Str {
  match self {
    :linear => "2x = 4"
    :square => "x^2 = 4"
    :fraction => "x^2/(x + 2) = 4/(x + 2)"
    :half_x => "1/2x = 1"
    :over_x => "4/1x = 2"
    :half_x_below => "(x - 2)/(1/2x - 1) = 0"
    :two => "x = 2"
    :both_twos => "x = ±2"
    :worked_out => "x = ±4/2 = ±2"
    :nothing => "no solution"
    :unreadable => "x = 2?"
    :radical => "sqrt(x + 2) = 2"
  }
}

fn Sample.meaning(self, is_reread: Bool) -> Meaning? {
  match self {
    :linear | :two => Meaning { solutions: [4] }
    :square | :both_twos | :worked_out => Meaning { solutions: [-4, 4] }
    :fraction => Meaning { solutions: [4], zeros: [-4] }
    :half_x if is_reread => Meaning { solutions: [1], zeros: [0] }
    :half_x => Meaning { solutions: [4] }
    :over_x if is_reread => Meaning { solutions: [4], zeros: [0] }
    :over_x => Meaning { solutions: [1] }
    :half_x_below if is_reread => Meaning { solutions: [4], zeros: [0, 1] }
    :half_x_below => Meaning { solutions: [], zeros: [4] }
    :nothing => Meaning { solutions: [] }
    :unreadable | :radical => none
  }
}

// The outcome under one reading, and the position of the line that it's about.
pub fn model_one_way(samples: [Sample], is_reread: Bool, is_whole: Bool) -> (Outcome, Int) {
  first = samples[0].meaning(is_reread) else return (:unchecked, 0)
  for at, sample in samples {
    meaning = sample.meaning(is_reread) else return (:unchecked, at)
    allowed = meaning.solutions.filter(x => not first.zeros.has(x))
    is_answer = is_whole and at == samples.size - 1 and sample is :two | :both_twos | :worked_out
    if allowed != first.solutions or (is_answer and allowed != meaning.solutions) {
      return (:wrong, at)
    }
  }

  if samples.size == 1 { (:unchecked, 0) } else { (:right, 0) }
}

pub fn model(samples: [Sample]) -> (Outcome, Int) {
  (outcome, at) = model_one_way(samples, false, true)
  if outcome is not :wrong { return (outcome, at) }

  // If the step to the last line was right, then it's the answer that's in question.
  is_about_answer = model_one_way(samples, false, false).0 is :right
  is_excused = model_one_way(samples[..at + 1], true, is_about_answer).0 is :right
  (if is_excused { :unchecked } else { :wrong }, at)
}
