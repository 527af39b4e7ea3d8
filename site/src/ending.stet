// What becomes of a finished picture, and what's shown under the stage in place of the controls.
import icons { Icon }
import ./addresses
import ./free { OwnPicture }
import ./navigation { SurpriseButton }
import ./rules/album { Keepsake }
import ./rules/outcome { Outcome, free_picture, outcome_of }
import ./rules/playbill { Act }
import ./rules/round { Round }
import ./saved
import ./verdict { Verdict }

// A free picture comes with its number in the gallery, or is none if it's blank.
pub type Ending = judged(Outcome) | free(kept: (Int, Keepsake)?)

// This saves the picture, so call it just once for a round.
pub fn finish(round: Round) -> Ending {
  if round.kind == :free {
    picture = free_picture(round) else return :free(none)
    return :free((saved.keep(picture), picture))
  }

  outcome = outcome_of(round)
  if outcome.keepsake is some(keepsake) { saved.keep(keepsake) }
  :judged(outcome)
}

pub view Finished(round: Round, ending: Ending, on.retry) {
  match ending {
    :judged(outcome) => <JudgedFooter round={round} outcome={outcome} on.retry={on.retry()}/>
    :free(kept) => <FreeFooter kept={kept} on.retry={on.retry()}/>
  }
}

view JudgedFooter(round: Round, outcome: Outcome, on.retry) {
  <footer class="controls finished">
    <Verdict judged={outcome.judged} shortfall={outcome.shortfall} advice={outcome.advice}/>
    <div class="tools">
      <button on.click={on.retry()}>
        <Icon name={icons.rotate_ccw}/>
        if round.kind == :demonstration { "Your turn" } else { "Try again" }
      </button>
      if round.request.borrows_from is some(parade_name) {
        <a class="button primary" href={addresses.paint_freely(parade_name)}>"Paint one back"</a>
      } else if Act.from_name(round.request.name)?.next() is some(next) {
        <a class="button primary" href={addresses.paint(next.name)}>"Next request"</a>
      } else {
        <SurpriseButton/>
      }
      <p>
        if round.kind == :demonstration {
          "That was only a demonstration."
        } else {
          <KeptNote is_blank={outcome.keepsake is none}/>
        }
      </p>
    </div>
  </footer>
}

view FreeFooter(kept: (Int, Keepsake)?, on.retry) {
  <footer class="controls finished">
    <OwnPicture kept={kept}/>
    <div class="tools">
      <button on.click={on.retry()}><Icon name={icons.rotate_ccw}/>"Start over"</button>
      <p><KeptNote is_blank={kept is none}/></p>
    </div>
  </footer>
}

view KeptNote(is_blank: Bool) {
  if is_blank {
    "It's blank, so it wasn't kept."
  } else if saved.has_failed {
    "It couldn't be saved."
  } else {
    <a href={addresses.gallery}>"Kept in your gallery"</a>
  }
}
