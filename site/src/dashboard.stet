// The state that the panels share: the invented traffic, and which of it is selected.
import ./rankings { rank }
import ./releases { Release }
import ./requests { profile_of }
import ./selections { Brush, everything, in_release, under_brush }
import ./traffic

pub var seed = 1
pub var release: Release? = none
pub var brush = everything

pub live invented = traffic.invent(@seed)
pub live released = in_release(@invented, @release)
pub live selected = under_brush(@released, @brush)
pub live durations = @selected.map(request => request.trace.duration)
pub live profile = profile_of(@selected)
pub live ranks = rank(@profile)

pub fn set_brush(next: Brush) { @brush = next }
pub fn choose_release(next: Release?) { @release = next }
