import site
import widgets/tooltips
import ./chain_tooltip
import ./histogram_panel { HistogramPanel, cancel_drag }
import ./masthead { Masthead }
import ./next_panel { NextPanel }
import ./plan_panel { PlanPanel }
import ./ranking_panel { RankingPanel }
import ./release_picker { ReleasePicker }
import ./speedup_panel { SpeedupPanel }
import ./trace_panel { TracePanel }
import ./tree_panel { TreePanel }

const config = site.Config { base: "./" }

// Two keys are heard here, since the focus may be anywhere when they're pressed. Escape gives up a
// drag. Tab may scroll to a chain from outside it, which would hide the tooltip of the piece that
// it reaches.
view Page() {
  <main
    on.keydown.escape={cancel_drag()}
    on.keydown={if event.key == "Tab" { chain_tooltip.renew_tooltip() }}
  >
    <Masthead/>
    <ReleasePicker/>
    <div class="board">
      <HistogramPanel/>
      <SpeedupPanel/>
      <div class="pair planning"><NextPanel/><PlanPanel/></div>
      <div class="pair"><RankingPanel/><TreePanel/></div>
      <TracePanel/>
    </div>
    <tooltips.Tooltips/>
  </main>
}
