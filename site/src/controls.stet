// The small parts around the stage.
import browser
import icons { Icon }
import ./music
import ./rules/colors { Color, Dye }
import ./rules/doze { Doze }
import ./rules/round { Round }
import ./saved

pub view Controls(edit round: Round, on.restart, on.demonstrate) {
  <footer class="controls">
    <ColorKey/>
    if @round.kind == :demonstration {
      <p class="watching">"Watch how it's done…"</p>
    } else {
      <div class="eye-buttons">
        <HoldButton round={edit @round}/><WindBackButton round={edit @round}/>
      </div>
    }
    <div class="tools">
      <button on.click={on.restart()}><Icon name={icons.rotate_ccw}/>"Start over"</button>
      <button disabled={@round.doze.impressions.is_empty()} on.click={@round.wake()}>
        <Icon name={icons.check}/>"Finish now"
      </button>
      <div class="toggles">
        if @round.kind != :free {
          <button on.click={on.demonstrate()}><Icon name={icons.play}/>"Show me"</button>
        }
        <OutlinesSwitch is_free={@round.kind == :free}/>
        <MusicSwitch/>
      </div>
    </div>
  </footer>
}

view OutlinesSwitch(is_free: Bool) {
  <button
    aria-pressed={saved.shows_outlines}
    data-tip={
      if is_free { "The color that each kite would leave" } else { "Hide them for a harder game" }
    }
    on.click={saved.toggle_outlines()}
  >
    <Icon name={icons.circle_dashed}/>"Outlines"
  </button>
}

view MusicSwitch() {
  <button
    class="icon"
    aria-label="Music"
    aria-pressed={music.is_on}
    data-tip="Music"
    on.click={music.toggle()}
  >
    <Icon name={if music.is_on { icons.volume_2 } else { icons.volume_x }}/>
  </button>
}

// Holding a pointer down anywhere in this keeps the eyes open.
pub view HoldArea(edit round: Round, children: view()) {
  <div
    class="hold-area"
    on.pointerdown={if event.button == 0 { @round.press(:pointer(event.id)) }}
    // Listening for moves makes the area follow a pointer that slides off it.
    on.pointermove={}
    on.pointerup={@round.release(:pointer(event.id))}
    on.pointercancel={@round.release(:pointer(event.id))}
    on.contextmenu.prevent={}
  >
    children()
  </div>
}

view HoldButton(edit round: Round) {
  is_open = @round.doze.phase == :open
  percent = if is_open { @round.stare_percent() } else { 0 }

  <HoldArea round={edit @round}>
    <button
      id="hold"
      class="hold"
      class.staring={is_open}
      on.mount={focus_hold_button()}
      on.keydown.enter={if not event.repeat { @round.press(:key(event.key)) }}
    >
      <span class="hold-fill" style.width="{percent}%"></span>
      <strong>
        if is_open { "Staring: {percent}%" } else { "Hold to open your eyes" }
      </strong>
      <small>
        if is_open { "let go to shut them" } else { "or hold Space, or the eye itself" }
      </small>
    </button>
  </HoldArea>
}

// `autofocus` and `Window.focus` would scroll to the button, and could take the eye out of sight.
fn focus_hold_button() {
  document.get_element_by_id("hold")?.focus(prevent_scroll: true)
}

view WindBackButton(edit round: Round) {
  <button
    class="wind-back"
    aria-keyshortcuts="B"
    data-tip="Three seconds back, or press B"
    disabled={@round.doze.phase == :open}
    on.click={@round.wind_back()}
    // A held Enter counts as one press, as a held B does.
    on.keydown.enter={if event.repeat { event.prevent_default() }}
    // Space is about to disable this, which would lose the focus.
    on.keydown.space={focus_hold_button()}
  >
    <Icon name={icons.rewind}/>"Wind back"
  </button>
}

pub view Glimpses(doze: Doze) {
  <div class="glimpses">
    <div>
      for glimpse in 0..doze.allowance {
        is_spent = glimpse >= doze.glimpses_left
        <span class.spent={is_spent}>
          <Icon name={if is_spent { icons.eye_closed } else { icons.eye }}/>
        </span>
      }
    </div>
    <p role="status">"{doze.glimpses_left.with_noun("glimpse", "glimpses")} left"</p>
  </div>
}

view ColorKey() {
  <ul class="color-key" aria-label="What each kite leaves">
    for dye in Dye.all {
      <li>
        <Swatch color={dye.color}/><Swatch color={dye.color.opposite()}/>"{dye.name} → {dye.leaves}"
      </li>
    }
  </ul>
}

view Swatch(color: Color) {
  <span class="swatch" style.background-color="rgb({color.red} {color.green} {color.blue})"></span>
}
