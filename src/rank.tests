import random
import ./model { Model }

test "a duplicate, or the exclusive-or of earlier packets, is redundant" {
  var rank = Rank.new(3)
  expect rank.add([0, 1]) and rank.add([1, 2])
  expect not rank.add([1, 0]) and not rank.add([0, 2]) and not rank.add([])
  expect rank.missing == 1
}

test "packets can determine a file although none has a single block" {
  var rank = Rank.new(3)
  expect rank.add([0, 1]) and rank.add([1, 2]) and rank.add([0, 1, 2])
  expect rank.missing == 0 and not rank.add([1])
}

// These are at the edges of the groups.
const few_blocks: List<Size> = [0, 1, 63, 64, 127, 128, 129]

test "any packets are judged as by the model" (choices: List<u8>) {
  var rank = Rank.new(130), model = Model.new()
  for choice in choices {
    var blocks = List<Size>()
    for bit, block in few_blocks {
      if ((choice >> bit) & 1) == 1 { blocks.push(block) }
    }

    expect rank.add(blocks) == model.add(blocks)
    expect rank.missing == 130 - model.rank()
  }
}

test "a whole transfer, with repeats, is judged as by the model" {
  block_count = each(0, 1, 2, 63, 64, 65, 150)
  var rng = random.new(each(1, 2)), rank = Rank.new(block_count), model = Model.new()
  while model.rank() < block_count {
    blocks = fountain.blocks_of(u64(rng.below(4 * block_count + 20)), block_count)
    expect rank.add(blocks) == model.add(blocks)
    expect rank.missing == block_count - model.rank()
  }

  expect rank.missing == 0
}
