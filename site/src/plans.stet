// A plan is the speedups that a team means to make, in the order that it means to make them.
import ./replays { Cuts, Percent, Speedup, no_cuts }
import ./services { Service }

pub type Plan { pub readonly rows: List<Speedup> }
  // No service has two rows, and no row is of nothing.
  claim every later in 0..@rows.size {
    every earlier in 0..later { @rows[earlier].service != @rows[later].service }
  }
  claim every row in @rows { row.cut > 0 }

pub fn Plan.new() -> Plan {
  claim result.rows.is_empty()

  Plan { rows: [] }
}

pub fn Plan.position(self, service: Service) -> Size? {
  claim (result is none) == every row in @rows { row.service != service }
  claim if result is some(at) { at < @rows.size and @rows[at].service == service }

  @rows.find_where(row => row.service == service)
}

pub fn Plan.has(self, service: Service) -> Bool { @position(service) is not none }

// A planned service's cut is kept in its own row, and any other's in a new last one.
pub fn Plan.keep(edit self, speedup: Speedup) {
  require speedup.cut > 0
  claim if (old self).has(speedup.service) {
    @rows == (old @rows).map(row => if row.service == speedup.service { speedup } else { row })
  } else {
    @rows == old @rows + [speedup]
  }

  if @position(speedup.service) is some(at) { @rows[at] = speedup } else { @rows.push(speedup) }
}

pub fn Plan.remove(edit self, service: Service) {
  claim @rows == (old @rows).filter(row => row.service != service)

  @rows.retain(row => row.service != service)
}

// Swaps a row with the one below it, which moves one down and the other up.
pub fn Plan.swap_with_next(edit self, at: Size) {
  require at + 1 < @rows.size
  claim is_permutation(@rows, old @rows)
  claim @rows[at] == (old @rows)[at + 1] and @rows[at + 1] == (old @rows)[at]
  claim every other in 0..@rows.size { at <= other <= at + 1 or @rows[other] == (old @rows)[other] }

  @rows.swap(at, at + 1)
}

// Each planned service has just its row's cut, and no other service has any.
pub fn Plan.cuts(self) -> Cuts {
  claim every row in @rows { result.to(row.service) == row.cut }
  claim every service: Service { @has(service) or result.to(service) == 0 }

  together(@rows)
}

// A later speedup of a service takes the place of an earlier one.
pub fn together(speedups: [Speedup]) -> Cuts {
  claim every service: Service { result.to(service) == last_cut(speedups, service) }

  var cuts = no_cuts
  for speedup in speedups { cuts = cuts.including(speedup) }
  cuts
}

spec fn last_cut(speedups: [Speedup], service: Service) -> Percent {
  speedups.last_where(speedup => speedup.service == service)?.cut else 0
}
