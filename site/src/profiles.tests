import ./samples { leaf, small_order }

fn figures(profile: Profile, service: Service) -> (Int, Int, Int) {
  (profile.waited_on(service), profile.work_of(service), profile.best_gain(service))
}

test "a service's wait, its work and the most that it could save are three different things" {
  profile = Profile(small_order())
  expect figures(profile, :checkout) == (30, 30, 30)
  expect figures(profile, :pricing) == (50, 50, 20)
  expect figures(profile, :database) == (50, 50, 20)
  expect figures(profile, :shipping) == (0, 80, 0)
  expect figures(profile, :email) == (0, 500, 0)
  expect figures(profile, :fraud) == (0, 0, 0)
}

test "parallel calls to one service are all work, but only one of them is waited for" {
  trace = Call(:place_order, [:wait([leaf(:quote_rate, 40), leaf(:quote_rate, 70)])])
  both = Profile(small_order()).plus(Profile(trace))
  expect (both.requests, both.duration) == (2, 200)
  expect figures(both, :carrier) == (70, 110, 70)
  expect figures(both, :shipping) == (0, 80, 0)
}
