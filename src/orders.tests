fn Orders.all(self) -> List<List<Int>> { List.filled_by(@count, index => @get(index)) }

fn summary(line_count: Size, limit: Limit) -> (Int, Bool) {
  orders = Orders.new(line_count, limit)
  (orders.count, orders.is_sample)
}

expect summary(4, 23) == (23, true)
expect summary(4, 24) == (24, false)
expect summary(8, 40_319) == (40_319, true)
expect summary(9, 1_000_000) == (362_880, false)
expect summary(each(10, 21, 3000), 1_000_000) == (1_000_000, true)

// No more than nine lines ever have all of their orders tried.
test "every order is tried once, if they all are" {
  set_time_limit(120s)
  line_count = each(0..10)
  orders = Orders.new(line_count, 1_000_000)
  real = orders.get(0)
  var seen = Set<Int>()
  for index in 0..orders.count {
    order = orders.get(index)
    expect order.sorted() == real
    var digits = 0
    for line in order { digits = 10 * digits + line }
    expect seen.add(digits)
  }

  expect real == List.filled_by(line_count, at => at)
}

test "a sample begins with the real order, and a larger one with a smaller one" {
  expect Orders.new(5, 20).get(0) == [0, 1, 2, 3, 4]
  expect Orders.new(12, 500).all()[..20] == Orders.new(12, 20).all()
}

test "a draw puts any line in any place about as often" {
  var counts = Map<(Int, Int), Int>()
  for order in Orders.new(10, 20_000).all() {
    for at, line in order { counts.increment((at, line)) }
  }

  // Each is expected 2,000 times, give or take 42.
  expect counts.size == 100 and counts.all((_, count) => 1830 < count < 2170)
}

test "draws come up with each order about as often" {
  // A real sample is smaller than the number of orders, which is too few draws to tell.
  var counts = Map<List<Int>, Int>()
  for order in Orders { line_count: 4, count: 24_000, is_sample: true }.all() {
    counts.increment(order)
  }

  // Each is expected 1,000 times, give or take 31.
  expect counts.size == 24 and counts.all((_, count) => 876 < count < 1124)
}

// If this fails, counts that have been published can no longer be repeated.
test "the draws never change" {
  orders = Orders.new(12, 1_000_000)
  expect orders.get(1) == [2, 1, 11, 6, 7, 9, 5, 4, 0, 10, 8, 3]
  expect orders.get(999_999) == [7, 9, 8, 10, 3, 4, 1, 5, 2, 11, 0, 6]
}
