// Why elimination always finds a pivot, and arrives at the blocks that were set aside.
part of solver

// ## What the rows say about the equations

// Each row comes to zero with these guesses.
spec fn Reading.fits(self, rows: [List<u8>]) -> Bool {
  every row in rows { @of(row) == 0 }
}

spec fn keeps_all(words: [u64], equations: [Equation], lane: Int) -> Bool {
  every equation in equations { keeps(words, equation, lane) }
}

// Guesses fit the rows exactly when they make the equations true.
spec fn stand_for(rows: [List<u8>], equations: [Equation], values: [List<u8>]) -> Bool {
  every reading: Reading {
    reading.fits(rows) == keeps_all(reading.of_all(values), equations, reading.lane)
  }
}

// The row has one unknown's bit, and nothing else.
spec fn is_unknown(row: [u8], unknown: Int) -> Bool {
  (every lane in 0..block_size { byte_in(row, lane) == 0 })
    and every other: Int { mixes_unknown(row, other) == (other == unknown) }
}

spec fn are_unknowns(values: [List<u8>], set_aside: [Size]) -> Bool {
  every unknown, block in set_aside { block < values.size and is_unknown(values[block], unknown) }
}

// Wherever a file makes every equation true, these blocks of it are in the rows.
spec fn solve_blocks(rows: [List<u8>], blocks: [Size], equations: [Equation]) -> Bool {
  rows.size == blocks.size and every file: Lane {
    if file.solves(equations) {
      every at, block in blocks { file.words.get(block) == byte_in(rows[at], file.lane) }
    }
  }
}

// One lane of a file, with a word for each block.
data Lane { lane: Int, words: List<u64> }

spec fn Lane.solves(self, equations: [Equation]) -> Bool {
  @words.size == equations.size and keeps_all(@words, equations, @lane)
}

spec fn used_before(count: Int, steps: [Step]) -> Int { steps.count(step => step.equation < count) }

proof fn steps_are_distinct(steps: [Step], equations: [Equation]) {
  require are_in_order(steps, equations)
  claim steps.all_distinct(step => step.equation)
  claim steps.size <= equations.size

  pigeonhole_in_range(steps, step => step.equation, 0, equations.size)
}

proof fn used_at_most_once(at: Int, steps: [Step]) {
  require steps.all_distinct(step => step.equation)
  claim used_before(at + 1, steps)
    == used_before(at, steps) + Int(any step in steps { step.equation == at })

  if steps.size > 0 { used_at_most_once(at, steps[..steps.size - 1]) }
}

proof fn remainder_stands_for(
  rows: [List<u8>],
  row: List<u8>,
  equations: [Equation],
  at: Size,
  values: [List<u8>],
) {
  require at < equations.size, stand_for(rows, equations[..at], values)
  require is_remainder(row, equations[at].payload, equations[at].blocks, values)
  claim stand_for(rows + [row], equations[..at + 1], values)

  prove every reading: Reading {
    reading.fits(rows + [row])
      == keeps_all(reading.of_all(values), equations[..at + 1], reading.lane)
  } by {
    words = reading.of_all(values)
    prove (reading.of(row) == 0) == keeps(words, equations[at], reading.lane)
  }
}

spec fn share_of(row: [u8], guesses: [u64], unknown: Int) -> u64 {
  if mixes_unknown(row, unknown) { guesses.get(unknown) else 0 } else { 0 }
}

proof fn mixes_two_guesses(row: [u8], guesses: [u64], a: Int, b: Int) {
  require a < b
  require every other in 0..guesses.size {
    other == a or other == b or share_of(row, guesses, other) == 0
  }

  claim mix_of_guesses(row, guesses) == share_of(row, guesses, a) ^ share_of(row, guesses, b)

  if guesses.size > 0 { mixes_two_guesses(row, guesses[..guesses.size - 1], a, b) }
}

proof fn unknowns_are_guesses(reading: Reading, values: [List<u8>], set_aside: [Size]) {
  require are_unknowns(values, set_aside), reading.guesses.size == set_aside.size
  claim every unknown, block in set_aside {
    reading.of_all(values)[block] == reading.guesses[unknown]
  } by {
    mixes_two_guesses(values[block], reading.guesses, -1, unknown)
  }
}

// ## Elimination

// With no payloads, the only guesses that fit are zeros.
spec fn are_independent(rows: [List<u8>]) -> Bool {
  every reading: Reading {
    if reading.lane < 0 and reading.guesses.size == rows.size and reading.fits(rows) {
      every guess in reading.guesses { guess == 0 }
    }
  }
}

spec fn are_equivalent(a: [List<u8>], b: [List<u8>]) -> Bool {
  a.size == b.size and every reading: Reading { reading.fits(a) == reading.fits(b) }
}

// Each of the first `count` unknowns is in the row of its own number, and in no other.
spec fn is_reduced(rows: [List<u8>], count: Int) -> Bool {
  every at, row in rows {
    every unknown in 0..count { mixes_unknown(row, unknown) == (at == unknown) }
  }
}

// The pivot has been taken out of each of the first `count` rows that had its unknown.
spec fn are_cleared(rows: [List<u8>], before: [List<u8>], unknown: Int, count: Int) -> Bool {
  rows.size == before.size and 0 <= unknown < rows.size and every at, row in rows {
    if at < count and at != unknown and mixes_unknown(before[at], unknown) {
      is_xor(row, before[at], before[unknown])
    } else {
      row == before[at]
    }
  }
}

// Guesses that fit would give a difference between files that no equation sees.
proof fn remainders_are_independent(
  rows: [List<u8>],
  values: [List<u8>],
  equations: [Equation],
  plan: Plan,
) {
  require are_solvable(equations), values.size == equations.size, rows.size == plan.set_aside.size
  require stand_for(rows, equations, values), are_unknowns(values, plan.set_aside)
  claim are_independent(rows)

  prove every reading: Reading {
    if reading.lane < 0 and reading.guesses.size == rows.size and reading.fits(rows) {
      every guess in reading.guesses { guess == 0 }
    }
  } by {
    unknowns_are_guesses(reading, values, plan.set_aside)
  }
}

// Otherwise this unknown could be inverted, along with each earlier one whose row has it.
proof fn pivot_exists(rows: [List<u8>], first: [List<u8>], unknown: Size) {
  require unknown < rows.size <= fountain.max_blocks, is_reduced(rows, unknown)
  require are_independent(first), are_equivalent(rows, first)
  claim any at in unknown..rows.size { mixes_unknown(rows[at], unknown) }

  if every at in unknown..rows.size { not mixes_unknown(rows[at], unknown) } {
    guesses = range_list(0, rows.size)
      .map(at => if at == unknown or mixes_unknown(rows[at], unknown) { u64(1) } else { u64(0) })
    reading = Reading { lane: -1, guesses }
    prove every at in 0..rows.size { reading.of(rows[at]) == 0 } by {
      if at < unknown {
        mixes_two_guesses(rows[at], guesses, at, unknown)
      } else {
        mixes_no_guess(rows[at], guesses)
      }
    }

    prove reading.fits(rows)
    prove reading.fits(first)
    prove guesses[unknown] == 1
  }
}

proof fn swap_is_harmless(
  rows: [List<u8>],
  before: [List<u8>],
  first: [List<u8>],
  a: Size,
  b: Size,
) {
  require a <= b < before.size, rows == before.with_item_at(a, before[b]).with_item_at(b, before[a])
  require are_equivalent(before, first), is_reduced(before, a)
  claim are_equivalent(rows, first) and is_reduced(rows, a)
}

proof fn clearing_reduces(rows: [List<u8>], before: [List<u8>], unknown: Size) {
  require are_cleared(rows, before, unknown, rows.size),
    is_reduced(before, unknown),
    mixes_unknown(before[unknown], unknown)
  claim is_reduced(rows, unknown + 1)

  prove every at in 0..rows.size {
    every other in 0..unknown + 1 { mixes_unknown(rows[at], other) == (at == other) }
  } by {
    if at != unknown and mixes_unknown(before[at], unknown) {
      xor_mixes_unknown(rows[at], before[at], before[unknown], other)
    }
  }
}

proof fn clearing_keeps_fit(reading: Reading, rows: [List<u8>], before: [List<u8>], unknown: Size) {
  require are_cleared(rows, before, unknown, rows.size)
  claim reading.fits(rows) == reading.fits(before)

  if reading.of(before[unknown]) == 0 {
    prove every at in 0..rows.size { reading.of(rows[at]) == reading.of(before[at]) } by {
      if at != unknown and mixes_unknown(before[at], unknown) {
        reading_is_linear(reading, rows[at], before[at], before[unknown])
      }
    }
  }
}

proof fn clearing_is_harmless(
  rows: [List<u8>],
  before: [List<u8>],
  first: [List<u8>],
  unknown: Size,
) {
  require are_cleared(rows, before, unknown, rows.size), are_equivalent(before, first)
  claim are_equivalent(rows, first)

  prove every reading: Reading { reading.fits(rows) == reading.fits(before) } by {
    clearing_keeps_fit(reading, rows, before, unknown)
  }
}

// ## The answer

// A file's own blocks are guesses that fit.
proof fn file_fits(
  file: Lane,
  reading: Reading,
  values: [List<u8>],
  equations: [Equation],
  plan: Plan,
) {
  require are_solvable(equations), is_plan(plan, equations), values.size == equations.size
  require keep_steps(values, equations, plan.steps), are_unknowns(values, plan.set_aside)
  require file.solves(equations),
    reading.lane == file.lane,
    reading.guesses.size == plan.set_aside.size
  require every unknown, block in plan.set_aside { reading.guesses[unknown] == file.words[block] }
  claim reading.of_all(values) == file.words

  unknowns_are_guesses(reading, values, plan.set_aside)
  peeling_is_unique(reading.of_all(values), file.words, equations, plan, file.lane)
}

proof fn reduced_row_is_guess(reading: Reading, rows: [List<u8>], at: Size) {
  require is_reduced(rows, rows.size),
    reading.guesses.size == rows.size,
    at < rows.size,
    reading.fits(rows)
  claim reading.guesses[at] == byte_in(rows[at], reading.lane)

  mixes_two_guesses(rows[at], reading.guesses, -1, at)
}

proof fn reduced_rows_solve(
  rows: [List<u8>],
  remainders: [List<u8>],
  values: [List<u8>],
  equations: [Equation],
  plan: Plan,
) {
  require are_solvable(equations), is_plan(plan, equations), values.size == equations.size
  require keep_steps(values, equations, plan.steps), are_unknowns(values, plan.set_aside)
  require stand_for(remainders, equations, values), are_equivalent(rows, remainders)
  require rows.size == plan.set_aside.size, is_reduced(rows, rows.size)
  claim solve_blocks(rows, plan.set_aside, equations)

  prove every file: Lane {
    if file.solves(equations) {
      every at, block in plan.set_aside { file.words.get(block) == byte_in(rows[at], file.lane) }
    }
  } by {
    reading = Reading { lane: file.lane, guesses: plan.set_aside.map(block => file.words[block]) }
    file_fits(file, reading, values, equations, plan)
    prove every at in 0..rows.size { reading.guesses[at] == byte_in(rows[at], file.lane) } by {
      reduced_row_is_guess(reading, rows, at)
    }
  }
}
