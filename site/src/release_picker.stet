// A card for each release, which shows its average request and selects it.
import ./dashboard
import ./figures { ms, share }
import ./histograms { average }
import ./profiles { Profile }
import ./releases { Release }
import ./requests { profile_of }
import ./selections { in_release }
import ./services { Service }
import ./traffic { requests_per_release }

data Card { release: Release?, profile: Profile, mean: Int }

live cards = [card_for(none)] + Release.all.map(release => card_for(release))
live longest_mean = @cards.map(card => card.mean).max() else 0

fn card_for(release: Release?) -> Card {
  profile = profile_of(in_release(dashboard.invented, release))
  Card { release, mean: average(profile.duration, profile.requests), profile }
}

pub view ReleasePicker() {
  <div class="releases" role="group" aria-label="Release">
    for i, card in @cards key i {
      <button
        class="plain release"
        aria-pressed={card.release == dashboard.release}
        on.click={dashboard.choose_release(card.release)}
      >
        <strong>{card.release?.version else "All"}</strong>
        <span class="mean">"avg {ms(card.mean)}"</span>
        <span class="note">{card.release?.note else "Every release"}</span>
        <Waits card={card}/>
      </button>
    }
  </div>
  <p class="note customers">"Every release serves the same {requests_per_release} customers."</p>
}

view Waits(card: Card) {
  <span class="waits" aria-hidden="true">
    for service in Service.all {
      waited = average(card.profile.of(service).waited, card.profile.requests)
      <span
        class="service-{service.name}"
        style.width="{share(waited, @longest_mean)}%"
        data-tip="{service.label}: {ms(waited)}"
      ></span>
    }
  </span>
}
