import site
import widgets/tooltips
import ./histogram_panel { HistogramPanel, cancel_drag }
import ./masthead { Masthead }
import ./next_panel { NextPanel }
import ./plan_panel { PlanPanel }
import ./ranking_panel { RankingPanel }
import ./release_picker { ReleasePicker }
import ./speedup_panel { SpeedupPanel }
import ./trace_panel { TracePanel }
import ./tree_panel { TreePanel }

const config = site.Config { base: "./" }

view Page() {
  <main
    on.keydown.escape={cancel_drag()}
    on.keydown={if event.key == "Tab" { trace_panel.renew_tooltip() }}
  >
    <Masthead/>
    <ReleasePicker/>
    <div class="board">
      <HistogramPanel/>
      <SpeedupPanel/>
      <div class="pair planning"><NextPanel/><PlanPanel/></div>
      <div class="pair"><RankingPanel/><TreePanel/></div>
      <TracePanel/>
    </div>
    <tooltips.Tooltips/>
  </main>
}
