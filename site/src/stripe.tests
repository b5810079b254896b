import ./testing/plans { laid }

expect Stripe.laid(3, 2, [], Pair {}) is none
expect Stripe.laid(1, 2, [3], Pair {}) is none

test "rolling out from under an edge takes it along, and winds a wrap" {
  var stripe = laid(2, 6)
  stripe.wind(:ada, 2, :left)
  expect stripe == laid(1, 4, wraps: Pair { ada: -1 })
}

test "rolling out and back steals the stripe by one square" {
  var stripe = laid(2, 6)
  stripe.wind(:ada, 6, :right)
  expect stripe.spooling(:ada, 7, :left) == :pays_out
  stripe.pay_out(:ada, :left, none)
  expect stripe == laid(3, 7)
}

test "an unwrapped sleeper slips along under the middle, and a wrapped one keeps winding" {
  expect laid(2, 6).spooling(:ada, 4, :left) == :slips
  expect laid(2, 6).spooling(:ada, 2, :right) == :slips
  var stripe = laid(2, 6, wraps: Pair { ada: -1 })
  stripe.wind(:ada, 4, :left)
  expect stripe == laid(2, 5, wraps: Pair { ada: -2 })
}

test "the nearest folds are pulled out before the far edge moves" {
  var stripe = laid(2, 6, folds: [6, 3, 5])
  stripe.wind(:ada, 2, :left)
  expect stripe == laid(1, 6, folds: [6], wraps: Pair { ada: -1 })
}

test "a sleeper who has it all just carries it" {
  var stripe = laid(3, 3, wraps: Pair { ada: 3 })
  stripe.wind(:ada, 3, :right)
  expect stripe == laid(4, 4, wraps: Pair { ada: 3 })
}

test "a wrap that has nowhere to go becomes a fold" {
  var stripe = laid(1, 4, wraps: Pair { ada: -2 })
  stripe.pay_out(:ada, :right, 2)
  expect stripe == laid(1, 4, folds: [2], wraps: Pair { ada: -1 })
}

test "only folds on the near side of whatever holds the cloth are slack" {
  expect not laid(2, 6, folds: [3, 4]).is_taut(:ada, 2, :left, 4)
  expect laid(2, 6, folds: [3, 5]).is_taut(:ada, 2, :left, 4)
  expect not laid(1, 6, folds: [3], wraps: Pair { ada: -1 }).is_taut(:ada, 2, :left, 4)
}
