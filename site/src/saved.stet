// What the browser keeps from one visit to the next.
import storage
import widgets/toasts
import ./rules/album { Album, Keepsake }
import ./rules/title { Title }

live slot = storage.slot("album", Album())
live outlines = storage.slot("outlines", true)

pub live kept = @slot.value
pub live is_unreadable = @slot.is_unreadable
pub live has_failed = @slot.has_failed
pub live shows_outlines = @outlines.value

pub fn toggle_outlines() { @outlines.set(not @shows_outlines) }

// Returns the picture's number.
pub fn keep(keepsake: Keepsake) -> ignorable Int { @slot.change(it => it.keep(keepsake)) }

pub fn retitle(number: Int, picture: Keepsake, title: Title) {
  @slot.change(it => it.retitle(number, picture, title))
}

pub action take_down(number: Int) {
  overlap if running

  keepsake = copy @kept.keepsakes.get(number) else return
  @slot.change(it => it.take_down(number))
  if await toasts.show_with_button("Picture {number} was taken down.", "Undo") {
    @slot.change(it => it.put_back(number, keepsake))
  }
}
