// A request for a picture. It holds no picture of its own: its target is whatever a dozer gets by
// opening their eyes on cue, in the same parade and by the same rules as the player.
import ./doze { Doze, Stare }
import ./parade { Parade, Streak }
import ./part { Part }

// A time on the parade's clock to open the eyes, and how long to keep them open.
pub data Cue { at: Int, stare: Stare }

pub data Request { name: Text, wish: Text, hint: Text, parade: Parade, cues: List<Cue> }
  where cues.size > 0

// The player gets as many glimpses as the target took.
pub fn Request.new_doze(self) -> Doze { Doze(@cues.size) }

// Opens or shuts the eyes, if the cues say that it's time to.
pub fn Request.prompt(self, edit doze: Doze) {
  spent = doze.impressions.size
  match doze.phase {
    :shut if doze.clock >= @cues[spent].at => doze.open_eyes()
    :open if doze.impressions[spent - 1].stare >= @cues[spent - 1].stare => doze.shut_eyes()
    else => return
  }
}

pub fn Request.target(self) -> List<Streak> { @parts().flat_map(part => part.streaks) }

pub fn Request.parts(self) -> List<Part> {
  var doze = @new_doze()
  while doze.phase != :awake {
    @prompt(edit doze)
    doze.tick()
  }

  doze.impressions.map(impression => Part { streaks: @parade.streaks([impression]) })
}
