// Why peeling is right: it makes each step's equation true, and only one set of values does that.
part of solver

// ## What a row stands for

// The bytes of a block never mix with each other, so the proof looks at one *lane* of them at a
// time. Given a guess at that byte of each block that was set aside, a row stands for one number.
data Reading { lane: Int, guesses: List<u64> }

// A lane that's outside the block is all zeros.
spec fn byte_in(row: [u8], lane: Int) -> u64 {
  if 0 <= lane < block_size { u64(row.get(lane) else 0) } else { 0 }
}

spec fn mixes_unknown(row: [u8], unknown: Int) -> Bool {
  unknown >= 0 and (((row.get(block_size + unknown / 8) else 0) >> (unknown % 8)) & 1) == 1
}

spec fn mix_of_guesses(row: [u8], guesses: [u64]) -> u64 {
  last = guesses.last() else return 0
  unknown = guesses.size - 1
  mix_of_guesses(row, guesses[..unknown]) ^ if mixes_unknown(row, unknown) { last } else { 0 }
}

spec fn Reading.of(self, row: [u8]) -> u64 { byte_in(row, @lane) ^ mix_of_guesses(row, @guesses) }

spec fn Reading.of_all(self, rows: [List<u8>]) -> [u64] { rows.map(row => @of(row)) }

spec fn width_of(rows: [List<u8>]) -> Int {
  if rows.size == 0 { block_size } else { rows[0].size }
}

spec fn are_rows(rows: [List<u8>], width: Int) -> Bool {
  width >= block_size and every row in rows { row.size == width }
}

spec fn is_blank(row: [u8]) -> Bool {
  every byte in row { byte == 0 }
}

spec fn is_xor(row: [u8], a: [u8], b: [u8]) -> Bool {
  a.size == row.size and b.size == row.size and every at, byte in row { byte == a[at] ^ b[at] }
}

proof fn xor_regroups(a: u64, b: u64, c: u64) {
  claim (a ^ b) ^ c == a ^ (b ^ c) by bits
  claim (a ^ b) ^ c == (a ^ c) ^ b by bits
  claim a ^ b == (a ^ c) ^ (b ^ c) by bits
}

proof fn xor_mixes_unknown(row: [u8], a: [u8], b: [u8], unknown: Int) {
  require is_xor(row, a, b)
  claim mixes_unknown(row, unknown) == (mixes_unknown(a, unknown) != mixes_unknown(b, unknown))
}

proof fn xor_mixes_guesses(row: [u8], a: [u8], b: [u8], guesses: [u64]) {
  require is_xor(row, a, b)
  claim mix_of_guesses(row, guesses) == mix_of_guesses(a, guesses) ^ mix_of_guesses(b, guesses)

  if guesses.size > 0 {
    xor_mixes_guesses(row, a, b, guesses[..guesses.size - 1])
    xor_mixes_unknown(row, a, b, guesses.size - 1)
  }
}

proof fn reading_is_linear(reading: Reading, row: [u8], a: [u8], b: [u8]) {
  require is_xor(row, a, b)
  claim reading.of(row) == reading.of(a) ^ reading.of(b)

  xor_mixes_guesses(row, a, b, reading.guesses)
  prove byte_in(row, reading.lane) == byte_in(a, reading.lane) ^ byte_in(b, reading.lane)
}

proof fn mixes_no_guess(row: [u8], guesses: [u64]) {
  require every unknown, guess in guesses { guess == 0 or not mixes_unknown(row, unknown) }
  claim mix_of_guesses(row, guesses) == 0
}

// ## Remainders

spec fn is_remainder(row: [u8], payload: [u8], blocks: [Size], values: [List<u8>]) -> Bool {
  every reading: Reading {
    reading.of(row)
      == byte_in(payload, reading.lane) ^ rank.payload_of(reading.of_all(values), blocks)
  }
}

proof fn payload_is_remainder(row: [u8], payload: [u8], values: [List<u8>]) {
  require payload.size == block_size, row.size >= block_size, row[..block_size] == payload
  require every at in block_size..row.size { row[at] == 0 }
  claim is_remainder(row, payload, [], values)

  prove every reading: Reading { reading.of(row) == byte_in(payload, reading.lane) } by {
    mixes_no_guess(row, reading.guesses)
  }
}

proof fn block_is_taken_out(
  row: [u8],
  before: [u8],
  payload: [u8],
  blocks: [Size],
  block: Size,
  values: [List<u8>],
) {
  require block < values.size, is_xor(row, before, values[block])
  require is_remainder(before, payload, blocks, values)
  claim is_remainder(row, payload, blocks + [block], values)

  prove every reading: Reading {
    reading.of(row)
      == byte_in(payload, reading.lane) ^ rank.payload_of(reading.of_all(values), blocks + [block])
  } by {
    words = reading.of_all(values)
    reading_is_linear(reading, row, before, values[block])
    prove rank.payload_of(words, blocks + [block])
      == rank.payload_of(words, blocks) ^ reading.of(values[block])
    prove reading.of(before) == byte_in(payload, reading.lane) ^ rank.payload_of(words, blocks)
  }
}

// ## Steps

// The equation is true in this lane, where the blocks have these words.
spec fn keeps(words: [u64], equation: Equation, lane: Int) -> Bool {
  rank.payload_of(words, equation.blocks) == byte_in(equation.payload, lane)
}

// Each step's equation is true, whatever the guesses are.
spec fn keep_steps(values: [List<u8>], equations: [Equation], steps: [Step]) -> Bool {
  every reading: Reading {
    every step in steps {
      step.equation < equations.size
        and keeps(reading.of_all(values), equations[step.equation], reading.lane)
    }
  }
}

proof fn payloads_agree(a: [u64], b: [u64], blocks: [Size]) {
  require every block in blocks { a.get(block) == b.get(block) }
  claim rank.payload_of(a, blocks) == rank.payload_of(b, blocks)
}

proof fn payloads_differ_by_one(a: [u64], b: [u64], blocks: [Size], block: Size) {
  require blocks.all_distinct(other => other), blocks.has(block), block < a.size, b.size == a.size
  require every other in blocks { other == block or a.get(other) == b.get(other) }
  claim rank.payload_of(a, blocks) == rank.payload_of(b, blocks) ^ (a[block] ^ b[block])

  rest = blocks[..blocks.size - 1]
  last = blocks[rest.size]
  prove rank.payload_of(a, blocks) == rank.payload_of(a, rest) ^ (a.get(last) else 0)
  prove rank.payload_of(b, blocks) == rank.payload_of(b, rest) ^ (b.get(last) else 0)
  if last == block {
    payloads_agree(a, b, rest)
  } else {
    payloads_differ_by_one(a, b, rest, block)
    xor_regroups(rank.payload_of(b, rest), a[block] ^ b[block], b.get(last) else 0)
  }
}

// A block's value was blank, so the remainder is just what the equation lacked.
proof fn remainder_solves(
  values: [List<u8>],
  row: List<u8>,
  equation: Equation,
  block: Size,
  reading: Reading,
) {
  require equation.blocks.all_distinct(other => other), equation.blocks.has(block)
  require block < values.size, is_blank(values[block])
  require is_remainder(row, equation.payload, equation.blocks, values)
  claim keeps(reading.of_all(values.with_item_at(block, row)), equation, reading.lane)

  before = reading.of_all(values)
  after = reading.of_all(values.with_item_at(block, row))
  mixes_no_guess(values[block], reading.guesses)
  prove before[block] == 0
  prove after[block]
    == byte_in(equation.payload, reading.lane) ^ rank.payload_of(before, equation.blocks)
  payloads_differ_by_one(after, before, equation.blocks, block)
}

proof fn step_is_kept(
  values: [List<u8>],
  row: List<u8>,
  equations: [Equation],
  steps: [Step],
  done: Size,
) {
  require values.size == equations.size, are_well_formed(equations, equations.size)
  require done < steps.size,
    are_in_order(steps, equations),
    keep_steps(values, equations, steps[..done])
  require is_blank(values[steps[done].block])
  require is_remainder(
    row,
    equations[steps[done].equation].payload,
    equations[steps[done].equation].blocks,
    values,
  )
  claim keep_steps(values.with_item_at(steps[done].block, row), equations, steps[..done + 1])

  block = steps[done].block
  after = values.with_item_at(block, row)
  prove every reading: Reading {
    every at in 0..done + 1 {
      keeps(reading.of_all(after), equations[steps[at].equation], reading.lane)
    }
  } by {
    equation = equations[steps[at].equation]
    if at < done {
      payloads_agree(reading.of_all(after), reading.of_all(values), equation.blocks)
    } else {
      remainder_solves(values, row, equation, block, reading)
    }
  }
}

proof fn others_come_earlier(equations: [Equation], plan: Plan, at: Size, other: Size) {
  require are_well_formed(equations, equations.size), is_plan(plan, equations), at < plan.steps.size
  require equations[plan.steps[at].equation].blocks.has(other), other != plan.steps[at].block
  claim plan.set_aside.has(other) or any earlier in 0..at { plan.steps[earlier].block == other }
}

proof fn last_block_is_decided(a: [u64], b: [u64], blocks: [Size], block: Size) {
  require blocks.all_distinct(other => other), blocks.has(block), block < a.size, b.size == a.size
  require every other in blocks { other == block or a.get(other) == b.get(other) }
  require rank.payload_of(a, blocks) == rank.payload_of(b, blocks)
  claim a[block] == b[block]

  payloads_differ_by_one(a, b, blocks, block)
}

// The blocks that were set aside decide all the others, a step at a time.
proof fn peeling_is_unique(a: [u64], b: [u64], equations: [Equation], plan: Plan, lane: Int) {
  require are_well_formed(equations, equations.size), is_plan(plan, equations)
  require a.size == equations.size, b.size == equations.size
  require every block in plan.set_aside { a[block] == b[block] }
  require every step in plan.steps {
    keeps(a, equations[step.equation], lane) and keeps(b, equations[step.equation], lane)
  }

  claim a == b

  prove every at in 0..plan.steps.size { a[plan.steps[at].block] == b[plan.steps[at].block] } by {
    step = plan.steps[at]
    blocks = equations[step.equation].blocks
    prove every other in blocks {
      if other != step.block { a.get(other) == b.get(other) }
    } by {
      others_come_earlier(equations, plan, at, other)
    }

    last_block_is_decided(a, b, blocks, step.block)
  }
}
