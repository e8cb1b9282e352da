// Works around the tooltips widget, so that a piece of a chain shows its tooltip whenever a key
// reaches it. The widget hides a tooltip at any key or scroll, until the focus comes again. So the
// scroll that brings a piece into view would hide the tooltip that it had just been given.
import browser
import page { Window }

// Call this for any key that may reach a piece. Once the browser has scrolled, it gives that piece
// the focus again. It does nothing if the focus is anywhere else.
pub action renew_tooltip() {
  restart if running

  _ = await Window.next_frame()
  piece = document.query_selector(".chain .bar:focus-visible") else return
  piece.blur()
  piece.focus(prevent_scroll: true)
}
