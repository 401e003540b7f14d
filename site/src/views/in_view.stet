// How anything is brought into view: a column, the notice, the advised offer and an ending.
import browser
import ../game
import ../search/advice { Advice }
import ../story/voices { Voice }

// The views that draw these elements give them these ids.
pub const notice_id: HtmlName = "notice"
pub const advised_id: HtmlName = "advised"
pub fn column_id(voice: Voice) -> HtmlName { "self-{voice.name}" }

// This waits, since the action that a click has just taken may add a column.
pub action show_column(voice: Voice) {
  restart if running

  await next_draw()
  slide_to(voice)
}

// Whether any part of this column is past the side of the screen.
pub fn has_slid_off(voice: Voice) -> Bool { slide_needed(voice) is not none }

// This only slides the columns sideways. `Window.scroll_into_view` would scroll the page too.
fn slide_to(voice: Voice) {
  (row, distance) = slide_needed(voice) else return
  row.scroll_by(left: distance)
}

// The row, and how far it has to slide to center this column, unless all of that shows already.
fn slide_needed(voice: Voice) -> (Element, F64)? {
  column = try document.get_element_by_id(column_id(voice))
  row = try column.parent_element
  (inner, outer) = (column.get_bounding_client_rect(), row.get_bounding_client_rect())
  if outer.left <= inner.left and inner.right <= outer.right { return none }
  (row, (inner.left + inner.right - outer.left - outer.right) / 2.0)
}

// In a short window, the page may have been scrolled past the notice.
pub fn show_notice() { Window.scroll_into_view(notice_id) }

// Shows the flame's sentence, and then all of any offer that it advises, which wins if both can't
// fit. That offer takes the focus, but the focus doesn't scroll to one that's partly in the window.
pub fn show_advice(advice: Advice) {
  show_notice()
  :next(turn, _) = advice else return

  // The row would snap back from a slide that went only as far as the offer.
  voice = game.told.columns[turn.who].voice
  slide_to(voice)
  raise_the_advised_offer(voice)
  Window.scroll_into_view(advised_id)
}

// Scrolls the columns until the window can hold both the notice and the offer, or as far as they
// go.
fn raise_the_advised_offer(voice: Voice) {
  offer = document.get_element_by_id(advised_id) else return
  notice = document.get_element_by_id(notice_id) else return
  row = document.get_element_by_id(column_id(voice))?.parent_element else return
  both = offer.get_bounding_client_rect().bottom - notice.get_bounding_client_rect().top
  excess = both - F64(Window.size().1)
  if excess > 0.0 { row.scroll_by(top: excess.ceil()) }
}

// An ending opens at its top. That takes this view, the next, the task after it and the margin in
// in_view.css, since each stops a different way of missing the top.
//
// Without the key, an ending that followed another would be drawn in the same box. It would keep
// the other's scroll and its braid, and its heading wouldn't be brought into view.
pub view EndingBox(children: view(), ...section) {
  <section ... key={game.position}>children()</section>
}

// Taking the focus doesn't scroll to a heading that's partly in the window.
pub view EndingHeading(text: Str, ...h2) {
  <h2 ... id="outcome" tabindex="-1" autofocus on.mount={Window.scroll_into_view("outcome")}>
    {text}
  </h2>
}

// After a reload the browser scrolls back to where the page was, which may be past the heading.
task reload_an_ending_at_its_top {
  restart on game.told.night.is_over()

  window.history.scroll_restoration = if game.told.night.is_over() { :manual } else { :auto }
}
