// Space works the eyes and B winds back, whatever has the focus.
import browser
import ./rules/round { Round }

// The links at the top are outside the painting screen, so only the window hears every key.
pub view Keyboard(edit round: Round) {
  task listen {
    window.on_keydown(event => press_key(event))
    window.on_keyup(event => release_key(event))
  }

  fn press_key(event: KeyboardEvent) {
    is_b = event.key is "b" | "B" and not (event.ctrl_key or event.meta_key or event.alt_key)
    if not (event.key == " " or is_b) or is_for_a_field(event, @round) { return }
    event.prevent_default()
    if event.repeat { return }
    if is_b { @round.wind_back() } else { @round.press(:key(event.key)) }
  }

  fn release_key(event: KeyboardEvent) {
    if event.key == " " { event.prevent_default() }
    @round.release(:key(event.key))
  }
}

// A title can have a space or a B in it. The choice of parade counts as a text field too, but only
// gets those keys once the picture is finished.
fn is_for_a_field(event: KeyboardEvent, round: Round) -> Bool {
  is_on_the_choice = event.target?.as<HTMLSelectElement>() is not none
  event.in_text_field and (not is_on_the_choice or round.doze.phase == :awake)
}
