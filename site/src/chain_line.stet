// A request's critical chain, drawn as one line of pieces, and the keys that go along it.
import page { Window }
import widgets/list_keys
import ./call_rows { CallLine }
import ./chain_tooltip
import ./chains { critical_chain }
import ./figures { ms, share }
import ./traces { Call }

// Tab stops at a chain's first piece, and the arrows go along it to show each tooltip.
pub view ChainLine(id: HtmlName, label: Str, trace: Call, scale: Int) {
  live pieces = critical_chain(trace)

  fn go_from(at: Size, event: KeyEvent) {
    // With an arrow, these are the browser's Back and Forward.
    if event.alt or event.meta { return }
    move = list_keys.move_for(event.key, :row) else return
    event.prevent_default()
    next = list_keys.item_after(move, at, @pieces.size, :stop, _ => true) else at
    Window.focus("{id}-{next}")
    Window.scroll_into_view("{id}-{next}")  // At an end the focus stays, and so scrolls nothing.
    chain_tooltip.renew_tooltip()
  }

  <CallLine class="lane chain">
    <strong>{label}</strong>
    <span class="track" role="group" aria-label={label}>
      for i, piece in @pieces key i {
        tip = "{piece.service.label}: {ms(piece.duration())}"
        <span
          id="{id}-{i}"
          class="bar service-{piece.service.name}"
          style.left="{share(piece.start, scale)}%"
          style.width="{share(piece.duration(), scale)}%"
          role="img"
          aria-label={tip}
          data-tip={tip}
          tabindex={if i == 0 { 0 } else { -1 }}
          on.keydown={go_from(i, event)}
        ></span>
      }
    </span>
    <strong class="figure">{ms(trace.duration)}</strong>
  </CallLine>
}
