import random

test "Paeth's choice, worked by hand" {
  expect paeth(10, 30, 20) == 20 and paeth(10, 30, 12) == 30 and paeth(10, 30, 28) == 10
}

// A byte at a time, as the specification has it.
fn plain_row(filter: Filter, step: Int, stored: [u8], above: [u8]) -> List<u8> {
  var bytes = List<u8>()
  for i, difference in stored {
    (left, corner) = if i < step { (0, 0) } else { (Int(bytes[i - step]), Int(above[i - step])) }
    up = Int(above[i])
    guess = match filter {
      :unfiltered => 0
      :sub => left
      :up => up
      :average => (left + up) / 2
      :paeth => [left, up, corner].min_by(byte => (left + up - corner - byte).abs())
        else panic("there are three")
    }

    bytes.push(difference +% u8(guess))
  }

  bytes
}

test "rows with few differences or many are undone as the plain way does" (numbers: [u8; 3]) {
  var rng = random.new(numbers[0])
  (size, rarity) = (1 + Int(numbers[1]), [1, 20, 100][numbers[2] % 3])
  above = List.filled_by(size + spare_bytes, _ => u8(rng.below(256)))
  stored = above.map(_ => if rng.below(rarity) == 0 { u8(rng.below(256)) } else { 0 })
  for filter in Filter.all {
    for step in 1..=4 {
      var bytes = above.reversed()
      row(filter, step, stored, above, edit bytes)
      expect bytes[..size] == plain_row(filter, step, stored[..size], above)[..]
    }
  }
}
