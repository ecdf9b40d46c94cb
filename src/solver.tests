import random
import /test/samples { file_of }
import ./model { Model }

// Solves equations that mix these blocks, and returns how many blocks needed elimination.
fn check_solves(mixes: [List<Size>]) -> Size {
  file = file_of(mixes.size * block_size)
  equations = mixes.map(blocks => {
    var payload = List.filled(block_size, u8(0))
    for block in blocks {
      for at in 0..block_size { payload[at] ^= file[block * block_size + at] }
    }

    Equation { blocks, payload }
  })

  solution = solve(equations)
  expect solution.padded == file
  solution.eliminated
}

test "peeling alone solves a chain" {
  expect check_solves([[2, 3], [0, 1, 2], [1], [1, 0]]) == 0
  expect check_solves([]) == 0
}

test "elimination takes over when peeling can't start, or gets stuck partway" {
  expect check_solves([[0, 1], [1, 2], [0, 1, 2]]) == 1
  expect check_solves([[3], [0, 1, 3], [1, 2], [0, 1, 2, 3]]) == 1
}

test "dense equations, with more unknowns than a byte has bits, are solved" {
  var rng = random.new(each(1, 2, 3)), model = Model.new(), mixes = List<List<Size>>()
  while model.rank() < 40 {
    blocks = List.filled_by(40, block => Size(block)).filter(_ => rng.chance(0.5))
    if model.add(blocks) { mixes.push(blocks) }
  }

  expect check_solves(mixes) > 16
}

test "any equations that determine six blocks are solved" (choices: List<u8>) {
  var model = Model.new(), mixes = List<List<Size>>()
  for choice in choices + [63, 31, 15, 7, 3, 1] {
    blocks = List.filled_by(6, block => Size(block)).filter(block => ((choice >> block) & 1) == 1)
    if model.add(blocks) { mixes.push(blocks) }
  }

  _ = check_solves(mixes)
}
