// Why planning never gets stuck, and why each of a plan's steps can be peeled in its turn.
part of solver

// ## What a planner keeps track of

// Each block lists, once, those of the first `count` equations that have it.
spec fn lists_equations(mixed_in: [List<Size>], equations: [Equation], count: Int) -> Bool {
  mixed_in.size == equations.size and count <= equations.size and every block, list in mixed_in {
    every listed: Size {
      list.count_of(listed) == Int(listed < count and equations[listed].blocks.has(block))
    }
  }
}

spec fn unknown_count(blocks: [Size], is_known: [Bool]) -> Int {
  blocks.count(block => is_known.get(block) == false)
}

spec fn counts_unknowns(counts: [Size], equations: [Equation], is_known: [Bool]) -> Bool {
  counts.size == equations.size
    and is_known.size == equations.size
    and every at, count in counts { count == unknown_count(equations[at].blocks, is_known) }
}

// ## Plans

spec fn can_peel(step: Step, equations: [Equation], is_known: [Bool]) -> Bool {
  step.equation < equations.size
    and equations[step.equation].blocks.has(step.block)
    and every block in equations[step.equation].blocks {
      is_known.get(block) == (block != step.block)
    }
}

// A step's equation has its own block, and no later step's.
spec fn are_in_order(steps: [Step], equations: [Equation]) -> Bool {
  every at, step in steps {
    step.equation < equations.size
      and equations[step.equation].blocks.has(step.block)
      and every later in at + 1..steps.size {
        not equations[step.equation].blocks.has(steps[later].block)
      }
  }
}

spec fn is_peeled(block: Int, steps: [Step]) -> Bool {
  any step in steps { step.block == block }
}

// The plan so far. Each known block has either been peeled or set aside.
spec fn is_plan_for(
  is_known: [Bool],
  steps: [Step],
  set_aside: [Size],
  equations: [Equation],
) -> Bool {
  are_in_order(steps, equations)
    and set_aside.all_distinct(block => block)
    and (every block in set_aside { is_known.get(block) == true and not is_peeled(block, steps) })
    and (every step in steps {
      every block in equations[step.equation].blocks { is_known.get(block) == true }
    })
    and every block, known in is_known {
      if known { set_aside.has(block) or is_peeled(block, steps) }
    }
}

// Each block is either peeled or set aside.
spec fn is_plan(plan: Plan, equations: [Equation]) -> Bool {
  are_in_order(plan.steps, equations)
    and plan.steps.size + plan.set_aside.size == equations.size
    and plan.set_aside.all_distinct(block => block)
    and (every block in plan.set_aside {
      block < equations.size and not is_peeled(block, plan.steps)
    })
    and every block in 0..equations.size {
      plan.set_aside.has(block) or is_peeled(block, plan.steps)
    }
}

// ## The steps

proof fn only_unknown(blocks: [Size], is_known: [Bool], block: Size) {
  require unknown_count(blocks, is_known) <= 1, blocks.has(block), is_known.get(block) == false
  claim every other in blocks { other == block or is_known.get(other) != false }
}

proof fn one_fewer_is_unknown(equations: [Equation], is_known: [Bool], block: Size) {
  require are_well_formed(equations, equations.size), is_known.get(block) == false
  claim every equation in equations {
    unknown_count(equation.blocks, is_known.with_item_at(block, true))
      == unknown_count(equation.blocks, is_known) - Int(equation.blocks.has(block))
  }
}

proof fn set_aside_extends_plan(
  is_known: [Bool],
  steps: [Step],
  set_aside: [Size],
  equations: [Equation],
  block: Size,
) {
  require is_plan_for(is_known, steps, set_aside, equations), is_known.get(block) == false
  claim is_plan_for(is_known.with_item_at(block, true), steps, set_aside + [block], equations)
}

proof fn payload_of_unmixed(words: [u64], blocks: [Size]) {
  require every block in blocks { (words.get(block) else 0) == 0 }
  claim rank.payload_of(words, blocks) == 0
}

// Otherwise every unknown block could be inverted, and no equation would see it.
proof fn some_equation_is_unsolved(equations: [Equation], is_known: [Bool]) {
  require are_solvable(equations), is_known.size == equations.size, is_known.has(false)
  claim any equation in equations { unknown_count(equation.blocks, is_known) > 0 }

  if every equation in equations { unknown_count(equation.blocks, is_known) == 0 } {
    difference = is_known.map(known => if known { u64(0) } else { u64(1) })
    prove every blocks in mixes_of(equations) { rank.payload_of(difference, blocks) == 0 } by {
      payload_of_unmixed(difference, blocks)
    }
  }
}
