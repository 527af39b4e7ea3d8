// What the browser keeps from one visit to the next.
import storage
import ./rules/album { Album, Keepsake }

live slot = storage.slot("album", Album())

pub live kept = @slot.value

pub fn keep(keepsake: Keepsake) { @slot.change(it => it.keep(keepsake)) }
