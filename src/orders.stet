// Chooses the orders of some lines that the test against chance tries.
import random

// How many orders to try at most.
pub type Limit = Int where 20 <= it <= 1_000_000

pub const default_limit = 10_000

// Scholars publish their counts, so neither this nor the way that it's used may ever change.
const seed = 1

pub type Orders {
  pub readonly line_count: Size,
  pub readonly count: Int,
  pub readonly is_sample: Bool,
}
  claim @count >= 1

pub fn Orders.new(line_count: Size, limit: Limit) -> Orders {
  claim result.line_count == line_count
  claim result.is_sample == (factorial(line_count) > limit)
  claim result.count == min(factorial(line_count), limit)

  var count = 1
  for lines in 0..line_count {
    invariant count == factorial(lines) and count <= limit

    count *= lines + 1
    if count > limit { return Orders { line_count, count: limit, is_sample: true } }
  }

  Orders { line_count, count, is_sample: false }
}

// Returns an order as the lines' real positions, from top to bottom. The first is the real order.
pub fn Orders.get(self, index: Int) -> List<Int> {
  require 0 <= index < @count
  claim is_permutation(result, range_list(0, @line_count))
  claim if index == 0 { result == range_list(0, @line_count) }

  var order = List.filled_by(@line_count, at => at)
  if index == 0 { return order }
  if @is_sample {
    // Each draw has its own generator, so it doesn't matter which core makes it.
    var rng = random.stream(seed, index)
    rng.shuffle(edit order)
    return order
  }

  // This is a shuffle that takes its picks from the index's digits, in the factorial number system.
  var rest = index
  for at in 1..@line_count {
    order.swap(at, at - rest % (at + 1))
    rest /= at + 1
  }

  order
}

pub spec fn factorial(n: Int) -> Int {
  claim result >= 1

  if n <= 0 { 1 } else { n * factorial(n - 1) }
}
