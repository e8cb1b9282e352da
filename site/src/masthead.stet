// The title, and the page's point in two figures: the busiest service may not be worth speeding up.
import icons { Icon }
import ./dashboard
import ./figures { ms }
import ./rankings { Rank, best_to_speed_up, busiest }
import ./service_name { ServiceName }

pub view Masthead() {
  <header class="masthead">
    <hgroup>
      <h1>"What Checkout Waits For"</h1>
      <p>
        "Invented traces from an online shop, counting only the calls that held up each request."
      </p>
    </hgroup>
    <Finding label="Does the most work in the shop" rank={busiest(dashboard.ranks)}/>
    <Finding label="Best one to speed up in the shop" rank={best_to_speed_up(dashboard.ranks)}/>
    <button class="small ghost" on.click={dashboard.invent_again()}>
      <Icon name={icons.dices}/>"Invent new traffic"
    </button>
  </header>
}

// This keeps its size when nothing is selected, so that the histogram doesn't move under a drag.
view Finding(label: Str, rank: Rank?) {
  <button
    class="plain finding"
    disabled={rank is none}
    on.click={if rank is some(row) { dashboard.try_service(row.service) }}
  >
    <small>{label}</small>
    <span class="answer">
      if rank is some(row) {
        <ServiceName service={row.service}/>
        " "
        <span>"can save {ms(row.times.can_save)}"</span>
      } else {
        "–"
      }
    </span>
  </button>
}
