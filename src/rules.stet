// The terms that the claims on a verdict are stated in. They never run, and are kept apart from the
// code that they check.
part of marking

// Whether the lines down to the one at `last` were all read and solved. A rounded answer is only
// read, since it has nothing to solve.
spec fn Work.is_solved_to(self, last: Int) -> Bool {
  0 < last < @parsed.size and every at in 0..=last {
    match @parsed[at] {
      :understood(line, _) => steps.answers(line, @line(0)) is not none
      :rounded(_) => at == @parsed.size - 1
      :refused(_) => false
    }
  }
}

// Whether the first `count` lines were read, and each step among them keeps the answers.
spec fn Work.is_right_for(self, count: Int) -> Bool {
  count <= @chain().size and every at in 1..count { steps.keeps_answers(@chain(), at) }
}

spec fn Work.is_right_throughout(self) -> Bool { @typed.size > 1 and @is_right_for(@typed.size) }

// Whether these are the last line's answers. With cases, they're those of the endings together, and
// are the problem's too.
spec fn Work.ends_with(self, found: RealSet) -> Bool {
  if @layout.splits.is_empty() {
    return steps.is_final(found, @line(@typed.size - 1), @line(0))
  }

  steps.is_final(found, @together(@endings()), @line(0))
    and @answers(0) is some(wanted)
    and found.equals(wanted)
}

spec fn Work.has_no_banned_answer(self, at: Size) -> Bool {
  @gives_no_banned_value(@line(at))
    and (@conclusion(at) is not some(concluded) or @gives_no_banned_value(concluded))
}

spec fn Work.gives_no_banned_value(self, line: Statement) -> Bool {
  (not kinds.is_answer(line) or steps.has_no_banned_value(line, @line(0)))
    and (answer_parts.answer_in(line) is not some(answer)
      or steps.has_no_banned_value(answer, @line(0)))
}

spec fn Work.is_shown(self, ending: Part, kept: FalseAnswer) -> Bool {
  match kept {
    :banned(banned) => banned.is_shown(@line(0), @line(ending.at))
    :covered(banned) =>
      @conclusion(ending.at) is some(concluded) and banned.is_shown(@line(0), concluded)
    :unmet(x, condition) => ending.condition == condition
      and steps.is_unmet(x, @line(0), @line(condition), @line(ending.at))
  }
}

// Whether nothing excuses a step that changes the solutions.
spec fn Work.is_to_blame(self, step: WrongStep, chain: [Step]) -> Bool {
  @unread_case(step) is none
    and not @is_left_to_other_cases(step)
    and not @may_split_case(step)
    and not @is_true_count(step.at, chain[step.at])
    and every reading: Reading { not @is_right_if_reread(step.at, reading) }
}

spec fn Work.is_answer_to_blame(self, at: Size, kept: FalseAnswer, chain: [Step]) -> Bool {
  0 < at < @typed.size
    and (any ending in @endings() { ending.at == at and @is_shown(ending, kept) })
    and not @is_true_count(at, chain[at])
    and not @is_only_counted(at, kept)
    and every reading: Reading { not @is_answer_right_if_reread(at, reading) }
}

spec fn Work.has_cause(self, at: Size, doubt: Doubt) -> Bool {
  chain = @chain()
  match doubt {
    :unread(_) | :numbering | :stray_or(_) | :flawed(_) => @obstacle(at) == doubt
    :radical =>
      at < chain.size and (not chain[at].is_solved(chain[0].line) or @has_true_words(at) is none)
    :two_readings(reading) if at == chain.size =>
      at == @typed.size - 1 and @is_rounding_right_if_reread(reading)
    :two_readings(reading) => at < chain.size
      and (@is_right_if_reread(at, reading) or @is_answer_right_if_reread(at, reading))
    :no_step => @typed.size == 1
    :remark if at == chain.size => 0 < at
      and @is_across_remark(at)
      and @parsed[at] is :rounded(_)
      and not @matches_up(@solutions_above(at))
    :remark => 0 < at < chain.size
      and @is_across_remark(at)
      and (@has_false_answer(at - 1) or any below in at..chain.size {
        not steps.keeps_answers(chain, below) and @remark_crossed(below) == at
      })
    :comma => (at < chain.size or @parsed[at] is :rounded(_)) and @has_unclear_comma(at)
    :untrue_words => at < chain.size and @has_true_words(at) == false
    :count => 0 < at < chain.size
      and (@is_true_count(at, chain[at]) or any ending in @endings() {
        ending.at == at and @false_answer(ending) is some(kept) and @is_only_counted(at, kept)
      })
    :other_case => any step: WrongStep {
      step.at == at and step.is_first_in(chain) and @is_left_to_other_cases(step)
    }
    :nested_case => any step: WrongStep {
      step.at == at and step.is_first_in(chain) and @may_split_case(step)
    }
    :nothing_to_round => @parsed[at] is :rounded(_)
      and (at == 0 or @layout.split_at(at) is not none or @solutions_above(at).points() is none)
    :broken_chain => at > 0
      and @parsed[at] is :rounded(list)
      and @solutions_above(at).points() is some(points)
      and list.has_broken_chain(points)
    :rounded_zero => @parsed[at] is :rounded(list) and not @zeros_in(list.values()).is_empty()
    :two_answers => at == @typed.size - 1 and @ends_in_two_answers()
  }
}

// Whether the first wrong step is at `at`, and can't be blamed without the line at `below`.
spec fn Work.needs_line_below(self, at: Size, below: Size) -> Bool {
  any step: WrongStep {
    step.at == at and step.is_first_in(@chain()) and @unread_case(step) == below
  }
}

// Whether the last line is a rounded answer outside any case, and these are the solutions both of
// the work above it and of the problem.
spec fn Work.rounds_off(self, solutions: RealSet) -> Bool {
  @typed.size > 1
    and @parsed[@typed.size - 1] is :rounded(_)
    and @layout.split_at(@typed.size - 1) is none
    and steps.is_final(solutions, @line_above_last(), @line(0))
    and @answers(0) is some(wanted)
    and solutions.equals(wanted)
}

spec fn Work.matches_up(self, solutions: RealSet) -> Bool {
  @parsed[@typed.size - 1] is :rounded(list)
    and solutions.points() is some(points)
    and value_lists.match_up(list.values(), points)
}

// Whether each value, taken exactly as it was typed, leaves every original denominator nonzero.
spec fn Work.lists_no_zero(self) -> Bool {
  @parsed[@typed.size - 1] is :rounded(list) and every value in list.values() {
    every bottom: Expr {
      if @line(0).divides_by(bottom) { bottom.value(value.number)?.is_zero() != true }
    }
  }
}

spec fn Work.is_mismatch_to_blame(self, mismatch: Mismatch, solutions: RealSet) -> Bool {
  @parsed[@typed.size - 1] is :rounded(list)
    and solutions.points() is some(points)
    and not value_lists.match_up(list.values(), points)
    and mismatch.is_real(list.values(), points)
    and not @is_across_remark(@typed.size - 1)
    and every reading: Reading { not @is_rounding_right_if_reread(reading) }
}

spec fn Work.is_rounded_zero_to_blame(self, solutions: RealSet) -> Bool {
  @parsed[@typed.size - 1] is :rounded(list)
    and solutions.points() is some(points)
    and (not value_lists.match_up(list.values(), points)
      or @kept_zero(@zeros_in(list.values())) is not none)
    and every reading: Reading { not @is_rounding_right_if_reread(reading) }
}
