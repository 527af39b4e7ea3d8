// The screen that lists every request.
import ./addresses
import ./navigation { FreeLink, SurpriseButton }
import ./rules/playbill { Act }
import ./saved
import ./thumbnail { Thumbnail }
import ./verdict { Stars }

pub view Requests() {
  <main class="wall">
    <header>
      <hgroup>
        <h1>"Requests"</h1>
        <p>"Each of these was caught in its own parade, so each can be painted."</p>
      </hgroup>
      <div class="row">
        <p class="tally">"{saved.kept.star_count()} of {3 * Act.all.size} stars"</p>
        <div class="row"><FreeLink parade_name={Act.boat.name}/><SurpriseButton/></div>
      </div>
    </header>
    <ul class="frames">
      for act in Act.all { <li><RequestCard act={act}/></li> }
    </ul>
  </main>
}

view RequestCard(act: Act) {
  live request = act.request()

  <a class="frame" href={addresses.paint(act.name)}>
    <Thumbnail streaks={@request.target()} label="Request {Int(act) + 1}"/>
    <strong>{@request.wish}</strong>
    <span class="caption">
      <span>{@request.cues.size.with_noun("glimpse", "glimpses")}</span>
      if saved.kept.best_for(act.name) is some(best) {
        <span>"Best {best}% "<Stars overall={best}/></span>
      } else {
        <span>"Not painted yet"</span>
      }
    </span>
  </a>
}
