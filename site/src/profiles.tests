import ./samples { leaf, small_order }

test "a service's wait, its work and the most that it could save are three different things" {
  profile = Profile(small_order())
  expect profile.of(:checkout) == Times { waited: 30, work: 30, can_save: 30 }
  expect profile.of(:pricing) == Times { waited: 50, work: 50, can_save: 20 }
  expect profile.of(:database) == Times { waited: 50, work: 50, can_save: 20 }
  expect profile.of(:shipping) == Times { waited: 0, work: 80, can_save: 0 }
  expect profile.of(:email) == Times { waited: 0, work: 500, can_save: 0 }
  expect profile.of(:fraud) == Times { waited: 0, work: 0, can_save: 0 }
}

test "parallel calls to one service are all work, but only one of them is waited for" {
  trace = Call(:place_order, [:wait([leaf(:quote_rate, 40), leaf(:quote_rate, 70)])])
  both = Profile(small_order()).plus(Profile(trace))
  expect (both.requests, both.duration) == (2, 200)
  expect both.of(:carrier) == Times { waited: 70, work: 110, can_save: 70 }
  expect both.of(:shipping) == Times { waited: 0, work: 80, can_save: 0 }
}
