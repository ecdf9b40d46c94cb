// Why the solved blocks, end to end, are the file that the equations came from.
part of solver

spec fn words_of(contents: [u8], block_count: Int, lane: Int) -> [u64] {
  range_list(0, block_count).map(block => u64(contents.get(block * block_size + lane) else 0))
}

proof fn payload_is_mixed_byte(contents: [u8], block_count: Size, lane: Int, blocks: [Size]) {
  require every block in blocks { block < block_count }
  claim rank.payload_of(words_of(contents, block_count, lane), blocks)
    == fountain.mixed_byte(contents, blocks, lane)

  if blocks.size > 0 {
    payload_is_mixed_byte(contents, block_count, lane, blocks[..blocks.size - 1])
  }
}

proof fn file_keeps_equations(contents: [u8], equations: [Equation], lane: Int) {
  require are_solvable(equations), come_from(equations, contents), 0 <= lane < block_size
  claim keeps_all(words_of(contents, equations.size, lane), equations, lane)

  prove every equation in equations {
    keeps(words_of(contents, equations.size, lane), equation, lane)
  } by {
    payload_is_mixed_byte(contents, equations.size, lane, equation.blocks)
  }
}

// Peeling has been done again, this time from the solved values of the blocks that were set aside.
spec fn are_solved(
  values: [List<u8>],
  solved: [List<u8>],
  equations: [Equation],
  plan: Plan,
) -> Bool {
  values.size == equations.size
    and are_rows(values, block_size)
    and keep_steps(values, equations, plan.steps)
    and solve_blocks(solved, plan.set_aside, equations)
    and every at, block in plan.set_aside { values.get(block) == solved[at] }
}

proof fn lane_is_the_file(
  values: [List<u8>],
  solved: [List<u8>],
  equations: [Equation],
  plan: Plan,
  contents: [u8],
  lane: Int,
) {
  require are_solvable(equations),
    is_plan(plan, equations),
    are_solved(values, solved, equations, plan)
  require come_from(equations, contents), 0 <= lane < block_size
  claim every block, row in values {
    row[lane] == (contents.get(block * block_size + lane) else 0)
  }

  file = Lane { lane, words: words_of(contents, equations.size, lane) }
  file_keeps_equations(contents, equations, lane)
  reading = Reading { lane, guesses: [] }
  peeling_is_unique(reading.of_all(values), file.words, equations, plan, lane)
}

proof fn blocks_join(values: [List<u8>]) {
  require are_rows(values, block_size)
  claim values.flat_map(row => row).size == values.size * block_size
  claim every at, byte in values.flat_map(row => row) {
    byte == values[at / block_size][at % block_size]
  }

  if values.size > 0 { blocks_join(values[..values.size - 1]) }
}

proof fn values_are_the_file(
  values: [List<u8>],
  solved: [List<u8>],
  equations: [Equation],
  plan: Plan,
) {
  require are_solvable(equations),
    is_plan(plan, equations),
    are_solved(values, solved, equations, plan)
  claim values.flat_map(row => row).size == values.size * block_size
  claim every contents: List<u8> {
    if come_from(equations, contents) {
      every at, byte in values.flat_map(row => row) { byte == (contents.get(at) else 0) }
    }
  }

  blocks_join(values)
  prove every contents: List<u8> {
    if come_from(equations, contents) {
      every at in 0..values.size * block_size {
        values[at / block_size][at % block_size] == (contents.get(at) else 0)
      }
    }
  } by {
    prove every at in 0..values.size * block_size {
      values[at / block_size][at % block_size] == (contents.get(at) else 0)
    } by {
      lane_is_the_file(values, solved, equations, plan, contents, at % block_size)
    }
  }
}
