import ./samples { leaf, small_order }

test "a call lasts for its work and its slowest parallel calls, but not for what it sends off" {
  expect small_order().steps.map(step => step.duration()) == [10, 100, 0, 20]
  expect small_order().duration == 130
}

test "the first of two equally slow calls is the slowest" {
  expect slowest([leaf(:load_cart, 5), leaf(:find_rates, 9), leaf(:approve_charge, 9)]) == 1
}

test "waiting for nothing takes no time" { expect Call(:place_order, [:wait([])]).duration == 0 }
