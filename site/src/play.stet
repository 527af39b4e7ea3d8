// The screen where a request is painted, or a free picture in its parade.
import browser
import router
import ./controls { Controls, Glimpses, HoldArea }
import ./ending { Ending, Finished, finish }
import ./free { ParadePicker }
import ./music
import ./navigation { FreeLink }
import ./rules/request { Request }
import ./rules/round { Round, RoundKind }
import ./stage { Stage }
import ./thumbnail { Thumbnail }

// The screen opens on a round of this kind, and starts over with another.
pub view Play(request: Request, kind: RoundKind = :attempt) {
  var round = Round(request, kind: kind, is_from_click: router.arrival == :pushed)
  var ending: Ending? = none
  var restarts = 0

  fn begin(take next: Round) {
    @round = next
    @ending = none
    @restarts += 1
  }

  fn start_over() { begin(Round(request, kind: kind, is_from_click: true)) }

  task show_the_eye {
    restart on @restarts

    // After Back or a reload, Stet keeps scrolling to where the page was, until it hears input.
    await sleep(0ms)
    _ = await window.dispatch_event(Event("wheel"))

    // The stage goes last, so it's the one that shows if there's no room for both.
    Window.scroll_into_view("hold")
    Window.scroll_into_view("stage")
  }

  task keep_time {
    run while @round.doze.phase != :awake

    var last_frame = await Window.next_frame()
    loop {
      now = await Window.next_frame()
      @round.advance(now - last_frame)
      last_frame = now
    }
  }

  task end_the_round {
    run while @round.doze.phase == :awake

    @ending = finish(@round)
  }

  task keep_the_beat {
    restart on music.beat_at(@round.doze.clock), @round.doze.phase

    music.play(@round.doze.clock, is_staring: @round.doze.phase == :open)
  }

  // A key or a button that's let go in another window is never reported.
  task shut_eyes_when_away {
    loop {
      await Window.wait_for(["blur", "visibilitychange"])
      @round.release_all()
    }
  }

  // Space works the eyes and B winds back whatever has the focus, unless that's the title. The
  // links at the top are outside this view, so only the window hears every key.
  fn listen_for_keys() {
    window.on_keydown(event => press_key(event))
    window.on_keyup(event => release_key(event))
  }

  fn press_key(event: KeyboardEvent) {
    // The choice of parade counts as a text field too, but a title only comes with the ending.
    is_typing = event.in_text_field and @ending is not none
    is_b = event.key is "b" | "B" and not (event.ctrl_key or event.meta_key or event.alt_key)
    if not (event.key == " " or is_b) or is_typing { return }
    event.prevent_default()
    if event.repeat { return }
    if is_b { @round.wind_back() } else { @round.press(:key(event.key)) }
  }

  fn release_key(event: KeyboardEvent) {
    if event.key == " " { event.prevent_default() }
    @round.release(:key(event.key))
  }

  <main class="play" tabindex="-1" on.mount={listen_for_keys()}>
    <header class="wish">
      if @round.kind == :free {
        <ParadePicker name={request.name}/>
        <hgroup>
          <h1>"A picture of your own"</h1>
          <p>"Catch whatever you like. Each kite leaves its opposite color."</p>
        </hgroup>
      } else {
        <Thumbnail streaks={@round.target} label="The picture to paint"/>
        <hgroup><h1>{request.wish}</h1><p>{request.hint}</p></hgroup>
      }
      <div class="aside">
        <Glimpses doze={@round.doze}/>
        if @round.kind != :free { <FreeLink parade_name={request.parade_name()}/> }
      </div>
    </header>
    <HoldArea round={edit @round}><Stage round={@round}/></HoldArea>
    if @ending is some(ending) {
      <Finished round={@round} ending={ending} on.retry={start_over()}/>
    } else {
      <Controls
        round={edit @round}
        on.restart={start_over()}
        on.demonstrate={begin(Round(request, kind: :demonstration))}
      />
    }
  </main>
}
