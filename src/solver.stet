// Rebuilds a file's blocks from packets that determine them.
//
// A packet with one unknown block solves it, and *peeling* that block out of the other packets
// leaves more with only one. When none is left, peeling is stuck. A block is then *set aside* and
// treated as known, so that peeling can go on, and only the blocks that were set aside need
// Gaussian elimination. That's known as inactivation decoding.
part proofs/plan, proofs/peel, proofs/eliminate, proofs/solve

import ./rank
import ./fountain { Block, block_size, xor_into }

// The payload is the exclusive-or of the blocks, which are all different.
pub data Equation { blocks: List<Size>, payload: Block }

// `eliminated` is how many of the blocks needed elimination.
pub data Solution { padded: List<u8>, eliminated: Size }

pub spec fn mixes_of(equations: [Equation]) -> [List<Size>] {
  equations.map(equation => equation.blocks)
}

// Each equation mixes blocks of the file, and none of them twice.
pub spec fn are_well_formed(equations: [Equation], block_count: Int) -> Bool {
  every equation in equations {
    equation.blocks.all_distinct(block => block)
      and every block in equation.blocks { block < block_count }
  }
}

// There's one equation for each block, and they determine the file.
pub spec fn are_solvable(equations: [Equation]) -> Bool {
  equations.size <= fountain.max_blocks
    and are_well_formed(equations, equations.size)
    and rank.determine_file(mixes_of(equations), equations.size)
}

// Each payload really is the exclusive-or of its blocks of this file.
pub spec fn come_from(equations: [Equation], contents: [u8]) -> Bool {
  every equation in equations { fountain.is_mix(equation.payload, contents, equation.blocks) }
}

pub fn solve(equations: [Equation]) -> Solution {
  proved require are_solvable(equations)
  claim never panics
  claim terminates
  claim result.padded.size == equations.size * block_size and result.eliminated <= equations.size

  // Whichever file the equations came from, that's the result, with zeros after it.
  claim every contents: List<u8> {
    if come_from(equations, contents) {
      every at, byte in result.padded { byte == (contents.get(at) else 0) }
    }
  }

  plan = make_plan(equations)
  var values = List.filled(equations.size, List.filled(block_size, u8(0)))
  solved = solve_set_aside(equations, plan)
  for at, value in solved {
    invariant are_rows(values, block_size)
    invariant every earlier in 0..at { values[plan.set_aside[earlier]] == solved[earlier] }

    values[plan.set_aside[at]] = value
  }

  peel(edit values, equations, plan.steps)
  proof values_are_the_file(values, solved, equations, plan)
  Solution { padded: values.flatten(), eliminated: plan.set_aside.size }
}

// ## Planning

// The equation has only this block unknown, after the earlier steps.
data Step { equation: Size, block: Size }

data Plan { steps: List<Step>, set_aside: List<Size> }

type Planner {
  mixed_in: List<List<Size>>,  // For each block, the equations that have it.
  unknown_counts: List<Size>,  // For each equation.
  is_known: List<Bool>,
  ready: List<Size>,  // Equations whose count has come down to one.
}
  claim @mixed_in.size == @is_known.size and @unknown_counts.size == @is_known.size
  claim every equation in @ready {
    equation < @unknown_counts.size and @unknown_counts[equation] <= 1
  }

fn Planner.new(equations: [Equation]) -> Planner {
  proved require are_well_formed(equations, equations.size)
  claim never panics
  claim lists_equations(result.mixed_in, equations, equations.size)
  claim counts_unknowns(result.unknown_counts, equations, result.is_known)
  claim every is_known in result.is_known { not is_known }

  var mixed_in = List.filled(equations.size, List<Size>()), ready = List<Size>()
  for at, equation in equations {
    for done, block in equation.blocks {
      invariant every other, list in mixed_in {
        every listed: Size {
          list.count_of(listed) == Int(
            (listed < at and equations[listed].blocks.has(other))
              or (listed == at and equation.blocks[..done].has(other))
          )
        }
      }

      mixed_in[block].push(at)
    }

    if equation.blocks.size == 1 { ready.push(at) }
  }

  Planner {
    mixed_in,
    unknown_counts: equations.map(equation => equation.blocks.size),
    is_known: List.filled(equations.size, false),
    ready,
  }
}

fn make_plan(equations: [Equation]) -> Plan {
  proved require are_solvable(equations)
  claim never panics
  claim terminates
  claim is_plan(result, equations)

  var planner = Planner.new(equations), plan = Plan { steps: [], set_aside: [] }
  for done in 0..equations.size {
    // Each pass makes one more block known, so in the end the plan covers them all.
    invariant is_plan_for(planner.is_known, plan.steps, plan.set_aside, equations)
    invariant counts_unknowns(planner.unknown_counts, equations, planner.is_known)
    invariant planner.is_known.count(is_known => is_known) == done
    invariant plan.steps.size + plan.set_aside.size == done

    spec is_known = planner.is_known
    if planner.next_step(equations) is some(step) {
      proof one_fewer_is_unknown(equations, is_known, step.block)
      plan.steps.push(step)
      planner.mark_known(step.block)
    } else {
      block = planner.block_to_set_aside(equations)
      proof set_aside_extends_plan(is_known, plan.steps, plan.set_aside, equations, block)
      proof one_fewer_is_unknown(equations, is_known, block)
      plan.set_aside.push(block)
      planner.mark_known(block)
    }
  }

  plan
}

// Returns none if peeling is stuck.
fn Planner.next_step(edit self, equations: [Equation]) -> Step? {
  proved require are_well_formed(equations, equations.size)
  proved require counts_unknowns(@unknown_counts, equations, @is_known)
  claim never panics
  claim terminates
  claim @mixed_in == old @mixed_in
    and @unknown_counts == old @unknown_counts
    and @is_known == old @is_known
  claim if result is some(step) { can_peel(step, equations, @is_known) }

  loop {
    equation = try @ready.pop()

    // Another equation may have solved its last block meanwhile.
    if equations[equation].blocks.first_where(block => not @is_known[block]) is some(block) {
      proof only_unknown(equations[equation].blocks, @is_known, block)
      return Step { equation, block }
    }
  }
}

// Chooses the most widely mixed block of the equation that's closest to being peeled.
fn Planner.block_to_set_aside(self, equations: [Equation]) -> Size {
  proved require are_solvable(equations), @is_known.has(false)
  proved require counts_unknowns(@unknown_counts, equations, @is_known)
  claim never panics
  claim @is_known.get(result) == false

  proof some_equation_is_unsolved(equations, @is_known)
  closest = @unknown_counts.find_min_by(count => (count == 0, count)) else panic("no equations")
  unknown = equations[closest].blocks.filter(block => not @is_known[block])
  unknown.max_by(block => @mixed_in[block].size) else panic("a block is in no equation")
}

fn Planner.mark_known(edit self, block: Size) {
  proved require block < @is_known.size
  proved require every equation: Size {
    @mixed_in[block].count_of(equation) <= (@unknown_counts.get(equation) else 0)
  }

  claim never panics
  claim @mixed_in == old @mixed_in and @is_known == (old @is_known).with_item_at(block, true)
  claim every equation, count in @unknown_counts {
    count == (old @unknown_counts)[equation] - @mixed_in[block].count_of(equation)
  }

  @is_known[block] = true
  for done, equation in @mixed_in[block] {
    invariant every other, count in @unknown_counts {
      count == (old @unknown_counts)[other] - @mixed_in[block][..done].count_of(other)
    }

    @unknown_counts[equation] -= 1
    if @unknown_counts[equation] == 1 { @ready.push(equation) }
  }
}

// ## Solving

// Fills in the value of each step's block, which has to be all zeros until then.
fn peel(edit values: [List<u8>], equations: [Equation], steps: [Step]) {
  proved require values.size == equations.size, are_well_formed(equations, equations.size)
  proved require are_rows(values, width_of(values)), are_in_order(steps, equations)
  proved require every step in steps { is_blank(values[step.block]) }
  claim never panics
  claim are_rows(values, width_of(old values))
  claim every block, row in values { is_peeled(block, steps) or row == (old values)[block] }
  claim keep_steps(values, equations, steps)

  for done, step in steps {
    // A later step never changes a block that an earlier step's equation has.
    invariant keep_steps(values, equations, steps[..done])

    spec before = values
    values[step.block] = remainder(equations[step.equation], values)
    proof step_is_kept(before, values[step.block], equations, steps, done)
  }
}

// Returns what's left of a payload once its blocks' values are taken out.
fn remainder(equation: Equation, values: [List<u8>]) -> List<u8> {
  proved require values.size > 0, are_rows(values, width_of(values))
  proved require every block in equation.blocks { block < values.size }
  claim never panics
  claim result.size == width_of(values)
    and is_remainder(result, equation.payload, equation.blocks, values)

  var row = copy equation.payload[..]
  row.grow_to(values[0].size, 0)
  proof payload_is_remainder(row, equation.payload, values)
  for done, block in equation.blocks {
    spec before = row
    xor_into(edit row, values[block])
    proof block_is_taken_out(row, before, equation.payload, equation.blocks[..done], block, values)
  }

  row
}

// Peels once with the blocks that were set aside as unknowns. A *row* is a payload followed by a
// bit for each of them, which says whether it's still mixed in. The equations that peeling didn't
// use then mix only those, and there are just enough.
fn solve_set_aside(equations: [Equation], plan: Plan) -> List<List<u8>> {
  proved require are_solvable(equations), is_plan(plan, equations)
  claim never panics
  claim result.size == plan.set_aside.size and are_rows(result, block_size)
  claim solve_blocks(result, plan.set_aside, equations)

  row_size = block_size + plan.set_aside.size.ceil_div(8)
  var values = List.filled(equations.size, List.filled(row_size, u8(0)))
  for unknown, block in plan.set_aside {
    invariant are_rows(values, row_size) and are_unknowns(values, plan.set_aside[..unknown])
    invariant every other, row in values { plan.set_aside[..unknown].has(other) or is_blank(row) }

    values[block][byte_of(unknown)] = bit_of(unknown)
    prove is_unknown(values[block], unknown)
  }

  peel(edit values, equations, plan.steps)
  prove are_unknowns(values, plan.set_aside)

  var rows = unused_remainders(equations, plan.steps, values)
  proof remainders_are_independent(rows, values, equations, plan)
  spec remainders = rows
  eliminate(edit rows)
  proof reduced_rows_solve(rows, remainders, values, equations, plan)
  rows.map(row => copy row[..block_size])
}

fn unused_remainders(equations: [Equation], steps: [Step], values: [List<u8>]) -> List<List<u8>> {
  proved require values.size == equations.size, are_solvable(equations)
  proved require are_rows(values, width_of(values)), are_in_order(steps, equations)
  proved require keep_steps(values, equations, steps)
  claim never panics
  claim result.size == equations.size - steps.size and are_rows(result, width_of(values))
  claim stand_for(result, equations, values)

  // No two steps use the same equation, so each takes exactly one away.
  proof steps_are_distinct(steps, equations)
  used = Set.of(steps.map(step => step.equation))
  var rows = List<List<u8>>()
  for at, equation in equations {
    invariant rows.size == at - used_before(at, steps) and are_rows(rows, width_of(values))

    spec before = rows
    proof used_at_most_once(at, steps)
    if not used.has(at) {
      rows.push(remainder(equation, values))
      proof remainder_stands_for(before, rows[before.size], equations, at, values)
    }
  }

  rows
}

fn byte_of(unknown: Size) -> Int { block_size + unknown / 8 }

fn bit_of(unknown: Size) -> u8 { u8(1) << (unknown % 8) }

fn has_unknown(row: [u8], unknown: Size) -> Bool {
  claim result == mixes_unknown(row, unknown)

  (row[byte_of(unknown)] & bit_of(unknown)) != 0
}

// Gauss-Jordan elimination. It leaves each row with only the unknown of the same number.
fn eliminate(edit rows: [List<u8>]) {
  proved require are_rows(rows, width_of(rows)),
    width_of(rows) >= block_size + rows.size.ceil_div(8)
  proved require rows.size <= fountain.max_blocks, are_independent(rows)
  claim never panics
  claim are_rows(rows, width_of(old rows))
    and is_reduced(rows, rows.size)
    and are_equivalent(rows, old rows)

  for unknown in 0..rows.size {
    invariant are_rows(rows, width_of(old rows))
      and is_reduced(rows, unknown)
      and are_equivalent(rows, old rows)

    proof pivot_exists(rows, old rows, unknown)
    offset = rows[unknown..].find_where(row => has_unknown(row, unknown))
      else panic("an equation is redundant")
    spec unswapped = rows
    rows.swap(unknown, unknown + offset)
    proof swap_is_harmless(rows, unswapped, old rows, unknown, unknown + offset)

    spec before = rows
    pivot = copy rows[unknown]
    for at in 0..rows.size {
      invariant are_rows(rows, width_of(old rows)) and are_cleared(rows, before, unknown, at)

      if at != unknown and has_unknown(rows[at], unknown) { xor_into(edit rows[at], pivot) }
    }

    proof clearing_reduces(rows, before, unknown)
    proof clearing_is_harmless(rows, before, old rows, unknown)
  }
}
