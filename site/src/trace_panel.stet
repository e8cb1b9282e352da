// One of the selected requests, drawn against the clock with its critical chain picked out.
import browser
import page { Window }
import widgets/list_keys
import ./call_rows { CallLine, CallRow, CallRows }
import ./chains { critical_chain }
import ./dashboard
import ./figures { ms, share }
import ./profiles { waits }
import ./replays { Percent, replay }
import ./selections { at_percentile }
import ./service_name { OperationName, ServiceName }
import ./services { Service }
import ./timelines { Span, Standing, timeline }
import ./traces { Call }

// This outlasts the rows, which go whenever nothing is selected.
var folded = List<Text>()

pub view TracePanel() {
  var percentile: Percent = 50
  live chosen = at_percentile(dashboard.selected, @percentile)

  <section class="panel trace" aria-label="One request">
    <header>
      <hgroup>
        <h2>
          if @chosen is some(request) {
            "Request {request.number} from {request.release.version}, up close"
          } else {
            "One request, up close"
          }
        </h2>
        <p>
          "The solid pieces are its critical chain. Everything pale was waiting, or wasn't waited for."
        </p>
      </hgroup>
      <label class="percentile">
        <span>"Fastest"</span>
        <input
          type="range"
          aria-label="Request by percentile"
          min="0"
          max="100"
          disabled={@chosen is none}
          value={edit @percentile}
        />
        <span>"Slowest"</span>
      </label>
    </header>
    if @chosen is some(request) {
      <Waterfall recorded={request.trace}/>
    } else {
      <p class="empty">"No requests are selected."</p>
    }
  </section>
}

view Waterfall(recorded: Call) {
  live shown = replay(recorded, dashboard.cuts)
  live spans = timeline(@shown)
  live calls = @spans.map(span => CallRow {
    id: span.id,
    parent: span.parent,
    label: span.operation.service.label,
  })

  // The scale is the recorded trace's, so that a replay is seen to get shorter.
  live scale = timeline(recorded).map(span => span.start + span.duration).max() else 0

  <div class="waterfall">
    <Chain id="recorded-chain" label="Chain as recorded" trace={recorded} scale={@scale}/>
    if dashboard.is_replaying {
      <Chain id="replayed-chain" label={dashboard.cuts.words()} trace={@shown} scale={@scale}/>
    }
    <CallRows calls={@calls} folded={edit @folded} label="The request's calls">
      view call_row(at) {
        <SpanRow span={@spans[at]} response={@shown.duration} scale={@scale}/>
      }
    </CallRows>
  </div>
  <Sum trace={@shown}/>
}

// Call this for any key that may reach a piece. A key or a scroll hides a tooltip until the focus
// comes again. So this gives the piece the focus again, once the browser has scrolled to it.
pub action renew_tooltip() {
  restart if running

  _ = await Window.next_frame()
  piece = document.query_selector(".chain .bar:focus-visible") else return
  piece.blur()
  piece.focus(prevent_scroll: true)
}

// Tab stops at a chain's first piece, and the arrows go along it to show each tooltip.
view Chain(id: HtmlName, label: Str, trace: Call, scale: Int) {
  live pieces = critical_chain(trace)

  fn go_from(at: Size, event: KeyEvent) {
    // With an arrow, these are the browser's Back and Forward.
    if event.alt or event.meta { return }
    move = list_keys.move_for(event.key, :row) else return
    event.prevent_default()
    next = list_keys.item_after(move, at, @pieces.size, :stop, _ => true) else at
    Window.focus("{id}-{next}")
    Window.scroll_into_view("{id}-{next}")  // At an end the focus stays, and so scrolls nothing.
    renew_tooltip()
  }

  <CallLine class="lane chain">
    <strong>{label}</strong>
    <span class="track" role="group" aria-label={label}>
      for i, piece in @pieces key i {
        tip = "{piece.service.label}: {ms(piece.duration())}"
        <span
          id="{id}-{i}"
          class="bar service-{piece.service.name}"
          style.left="{share(piece.start, scale)}%"
          style.width="{share(piece.duration(), scale)}%"
          role="img"
          aria-label={tip}
          data-tip={tip}
          tabindex={if i == 0 { 0 } else { -1 }}
          on.keydown={go_from(i, event)}
        ></span>
      }
    </span>
    <strong class="figure">{ms(trace.duration)}</strong>
  </CallLine>
}

view SpanRow(span: Span, response: Int, scale: Int) {
  <CallLine
    class="lane service-{span.operation.service.name}"
    class.critical={span.standing == :critical}
  >
    <OperationName operation={span.operation}/>
    <span class="track">
      <span
        class="bar pale"
        style.left="{share(span.start, scale)}%"
        style.width="{share(span.duration, scale)}%"
      ></span>
      for i, (start, end) in span.holdups key i {
        <span
          class="bar solid"
          style.left="{share(start, scale)}%"
          style.width="{share(end - start, scale)}%"
        ></span>
      }
      <span class="response" style.left="{share(response, scale)}%"></span>
    </span>
    <span class="figure">{ms(span.duration)}</span>
    <span class="figure standing">{describe(span.standing)}</span>
  </CallLine>
}

fn describe(standing: Standing) -> Text {
  match standing {
    :critical => "on the chain"
    :spare(time) => "{ms(time)} to spare"
    :unawaited => "not waited for"
  }
}

view Sum(trace: Call) {
  live times = waits(trace)
  live services = Service.all.filter(service => @times[Int(service)] > 0)

  <p class="sum">
    for i, service in @services key service {
      <span>
        if i > 0 { "+ " }
        <ServiceName service={service}/>
        " {ms(@times[Int(service)])}"
      </span>
    }
    <strong>"= {ms(trace.duration)}"</strong>
  </p>
}
