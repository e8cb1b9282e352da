// The state that the panels share: the invented traffic, and which of it is selected.
import ./releases { Release }
import ./selections { Brush, everything, in_release, under_brush }
import ./traffic

pub var seed = 1
pub var release: Release? = none
pub var brush = everything

pub live requests = traffic.invent(@seed)
pub live released = in_release(@requests, @release)
pub live selected = under_brush(@released, @brush)
pub live durations = @selected.map(request => request.trace.duration)

pub fn set_brush(next: Brush) { @brush = next }
