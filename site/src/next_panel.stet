// The services that would gain the most on top of the plan.
import ./dashboard
import ./figures { ms }
import ./service_name { ServiceName }
import ./suggestions { Measure, Trials, best_of, halved }

// The replays follow just the traffic and the kept cuts, so neither brush nor slider repeats them.
live trials = Trials(dashboard.invented, dashboard.kept_cuts)

pub view NextPanel() {
  var measure = Measure.mean

  <section id="next" class="panel" aria-label="Try next">
    <header>
      <hgroup>
        <h2>"Try next"</h2>
        <p>"What halving one of the shop's services would gain, on top of the plan."</p>
      </hgroup>
      <div class="segmented" role="group" aria-label="Gain in">
        for choice in Measure.all {
          <button class="small" aria-pressed={choice == @measure} on.click={@measure = choice}>
            {choice.label}
          </button>
        }
      </div>
    </header>
    if dashboard.selected.is_empty() {
      <p class="hint muted">"Select some requests to see what to try."</p>
    } else {
      <Suggestions measure={@measure}/>
    }
  </section>
}

view Suggestions(measure: Measure) {
  live best = best_of(@trials.gains(dashboard.selected, measure))

  if @best.is_empty() {
    <p class="hint muted">"Nothing is left to try."</p>
  } else {
    <ol class="suggestions">
      for found in @best {
        <li>
          <button class="plain" on.click={dashboard.try_speedup(halved(found.service))}>
            <ServiceName service={found.service}/>" " <strong>{ms(found.gain)}</strong>
          </button>
        </li>
      }
    </ol>
  }
}
