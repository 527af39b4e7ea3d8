// How well a finished picture matches its target.
import ./rules/lack { Shortfall }
import ./rules/likeness { Likeness, Percent, stars }

pub view Verdict(judged: Likeness, shortfall: Shortfall?, advice: Str) {
  <section class="verdict" tabindex="-1" autofocus aria-label="Verdict">
    <div class="score">
      <strong>"{judged.overall}%"</strong>
      <Stars overall={judged.overall}/>
    </div>
    <hgroup><h2>{headline(stars(judged.overall))}</h2><p>{advice}</p></hgroup>
    <Figures judged={judged} shortfall={shortfall}/>
  </section>
}

pub view Figures(judged: Likeness, shortfall: Shortfall?) {
  <div class="figures">
    <Figure label="Position" percent={judged.position}/>
    <Figure label="Color" percent={judged.color}/>
    <Figure label="Strength" percent={judged.strength}/>
    if shortfall is some(it) { <p>{it.explain_limit()}</p> }
  </div>
}

view Figure(label: Str, percent: Percent) {
  <div class="figure">
    <div>{label}</div>
    <div class="bar"><div style.width="{percent}%"></div></div>
    <div>"{percent}%"</div>
  </div>
}

pub view Stars(overall: Percent) {
  earned = stars(overall)

  <span class="stars" role="img" aria-label="{earned} of 3 stars">
    for star in 0..3 {
      if star < earned { <span class="earned">"★"</span> } else { <span>"☆"</span> }
    }
  </span>
}

table headline(earned: Int) -> Str {
  3    => "A dream of a likeness"
  2    => "A good likeness"
  1    => "A passing likeness"
  else => "A different dream"
}
