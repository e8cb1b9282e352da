// The state that the panels share: the invented traffic, which of it is selected, the plan, and the
// speedup that the slider is trying.
import ./histograms { average }
import ./plans { Plan }
import ./rankings { rank }
import ./releases { Release }
import ./replays { Percent, Speedup, no_cuts }
import ./requests { profile_of }
import ./selections { Brush, everything, in_release, under_brush }
import ./services { Service }
import ./timings { replayed_durations }
import ./traffic

var seed = 1
pub var release: Release? = none
pub var brush = everything
pub var speedup = Speedup { service: :database, cut: 0 }
pub var plan = Plan()

pub live invented = traffic.invent(@seed)
pub live released = in_release(@invented, @release)
pub live selected = under_brush(@released, @brush)
pub live durations = @selected.map(request => request.trace.duration)
pub live profile = profile_of(@selected)
pub live ranks = rank(@profile)

// What's replayed is the plan, with the slider's cut in place of any that its service has there.
pub live kept_cuts = @plan.cuts()
pub live cuts = @kept_cuts.including(@speedup)
pub live is_replaying = @cuts != no_cuts and not @selected.is_empty()
pub live replayed = replayed_durations(@selected, @cuts)

pub fn per_request(total: Int) -> Int { average(total, @selected.size) }

pub fn invent_again() { @seed += 1 }
pub fn set_brush(next: Brush) { @brush = next }
pub fn choose_release(next: Release?) { @release = next }
pub fn set_cut(cut: Percent) { @speedup.cut = cut }
pub fn try_speedup(next: Speedup) { @speedup = next }

pub fn try_service(service: Service) {
  if @plan.position(service) is some(at) {
    @speedup = @plan.rows[at]
  } else {
    // Picking a service should show something, so a slider that's at nothing moves halfway.
    @speedup = Speedup { service, cut: if @speedup.cut == 0 { 50 } else { @speedup.cut } }
  }
}

pub fn keep_speedup() { @plan.keep(@speedup) }
pub fn swap_with_next(at: Size) { @plan.swap_with_next(at) }

pub fn remove_from_plan(service: Service) {
  @plan.remove(service)
  if service == @speedup.service { @speedup.cut = 0 }
}

pub fn clear_plan() {
  if @plan.has(@speedup.service) { @speedup.cut = 0 }
  @plan = Plan()
}
