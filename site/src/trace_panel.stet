// One of the selected requests, drawn against the clock with its critical chain picked out.
import ./call_rows { CallLine, CallRow, CallRows, CallTree }
import ./chain_line { ChainLine }
import ./dashboard
import ./figures { ms, share }
import ./profiles { waits }
import ./replays { Percent, replay }
import ./selections { at_percentile }
import ./service_name { OperationName, ServiceName }
import ./services { Service }
import ./timelines { Span, Standing, timeline }
import ./traces { Call }

// This outlasts the rows, which go whenever nothing is selected.
var folded = List<Text>()

pub view TracePanel() {
  var percentile: Percent = 50
  live chosen = at_percentile(dashboard.selected, @percentile)

  <section class="panel trace" aria-label="One request">
    <header>
      <hgroup>
        <h2>
          if @chosen is some(request) {
            "Request {request.number} from {request.release.version}, up close"
          } else {
            "One request, up close"
          }
        </h2>
        <p>
          "The solid pieces are its critical chain. Everything pale was waiting, or wasn't waited for."
        </p>
      </hgroup>
      <label class="percentile">
        <span>"Fastest"</span>
        <input
          type="range"
          aria-label="Request by percentile"
          min="0"
          max="100"
          disabled={@chosen is none}
          value={edit @percentile}
        />
        <span>"Slowest"</span>
      </label>
    </header>
    if @chosen is some(request) {
      <Waterfall recorded={request.trace}/>
    } else {
      <p class="empty">"No requests are selected."</p>
    }
  </section>
}

view Waterfall(recorded: Call) {
  live shown = replay(recorded, dashboard.cuts)
  live spans = timeline(@shown)
  live calls = @spans.map(span => CallRow {
    id: span.id,
    parent: span.parent,
    label: span.operation.service.label,
  })

  // The scale is the recorded trace's, so that a replay is seen to get shorter.
  live scale = timeline(recorded).map(span => span.start + span.duration).max() else 0

  <CallTree class="waterfall">
    <ChainLine id="recorded-chain" label="Chain as recorded" trace={recorded} scale={@scale}/>
    if dashboard.is_replaying {
      <ChainLine id="replayed-chain" label={dashboard.cuts.words()} trace={@shown} scale={@scale}/>
    }
    <CallRows calls={@calls} folded={edit @folded} label="The request's calls">
      view call_row(at) {
        <SpanRow span={@spans[at]} response={@shown.duration} scale={@scale}/>
      }
    </CallRows>
  </CallTree>
  <Sum trace={@shown}/>
}

view SpanRow(span: Span, response: Int, scale: Int) {
  <CallLine
    class="lane service-{span.operation.service.name}"
    class.critical={span.standing == :critical}
  >
    <OperationName operation={span.operation}/>
    <span class="track">
      <span
        class="bar pale"
        style.left="{share(span.start, scale)}%"
        style.width="{share(span.duration, scale)}%"
      ></span>
      for i, (start, end) in span.holdups key i {
        <span
          class="bar solid"
          style.left="{share(start, scale)}%"
          style.width="{share(end - start, scale)}%"
        ></span>
      }
      <span class="response" style.left="{share(response, scale)}%"></span>
    </span>
    <span class="figure">{ms(span.duration)}</span>
    <span class="figure standing">{describe(span.standing)}</span>
  </CallLine>
}

fn describe(standing: Standing) -> Text {
  match standing {
    :critical => "on the chain"
    :spare(time) => "{ms(time)} to spare"
    :unawaited => "not waited for"
  }
}

view Sum(trace: Call) {
  live times = waits(trace)
  live services = Service.all.filter(service => @times[Int(service)] > 0)

  <p class="sum">
    for i, service in @services key service {
      <span>
        if i > 0 { "+ " }
        <ServiceName service={service}/>
        " {ms(@times[Int(service)])}"
      </span>
    }
    <strong>"= {ms(trace.duration)}"</strong>
  </p>
}
