import site
import widgets/tooltips
import ./histogram_panel { HistogramPanel, cancel_drag }
import ./ranking_panel { RankingPanel }
import ./release_picker { ReleasePicker }
import ./speedup_panel { SpeedupPanel }
import ./trace_panel { TracePanel }
import ./tree_panel { TreePanel }

const config = site.Config { base: "./" }

view Page() {
  <main on.keydown.escape={cancel_drag()}>
    <header class="masthead">
      <hgroup>
        <h1>"What Checkout Waits For"</h1>
        <p>
          "Invented traces from an online shop, counting only the calls that held up each request."
        </p>
      </hgroup>
    </header>
    <ReleasePicker/>
    <div class="board">
      <HistogramPanel/>
      <SpeedupPanel/>
      <div class="pair"><RankingPanel/><TreePanel/></div>
      <TracePanel/>
    </div>
    <tooltips.Tooltips/>
  </main>
}
