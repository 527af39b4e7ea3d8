// The screen where a request is painted, or a free picture in its parade.
import router
import ./controls { Controls, Glimpses, HoldArea }
import ./ending { Ending, Finished, finish }
import ./free { ParadePicker }
import ./keyboard { Keyboard }
import ./music { Accompaniment }
import ./navigation { FreeLink }
import ./rules/request { Request }
import ./rules/round { Round, RoundKind }
import ./stage { ScrollToTheEye, Stage }
import ./thumbnail { Thumbnail }
import ./timekeeper { Timekeeper }

// The screen opens on a round of this kind, and starts over with another.
pub view Play(request: Request, kind: RoundKind = :attempt) {
  var round = Round(request, kind: kind, is_from_click: router.arrival == :pushed)
  var ending: Ending? = none
  var restarts = 0

  fn begin(take next: Round) {
    @round = next
    @ending = none
    @restarts += 1
  }

  fn start_over() { begin(Round(request, kind: kind, is_from_click: true)) }

  task end_the_round {
    run while @round.doze.phase == :awake

    @ending = finish(@round)
  }

  // These draw nothing, and each does one job for as long as the screen is open.
  <ScrollToTheEye restarts={@restarts}/>
  <Timekeeper round={edit @round}/>
  <Keyboard round={edit @round}/>
  <Accompaniment doze={@round.doze}/>

  <main class="play" tabindex="-1">
    <Wish round={@round}/>
    <HoldArea round={edit @round}><Stage round={@round}/></HoldArea>
    if @ending is some(ending) {
      <Finished round={@round} ending={ending} on.retry={start_over()}/>
    } else {
      <Controls
        round={edit @round}
        on.restart={start_over()}
        on.demonstrate={begin(Round(request, kind: :demonstration))}
      />
    }
  </main>
}

view Wish(round: Round) {
  <header class="wish">
    if round.kind == :free {
      <ParadePicker name={round.request.name}/>
      <hgroup>
        <h1>"A picture of your own"</h1>
        <p>"Catch whatever you like. Each kite leaves its opposite color."</p>
      </hgroup>
    } else {
      <Thumbnail streaks={round.target} label="The picture to paint"/>
      <hgroup><h1>{round.request.wish}</h1><p>{round.request.hint}</p></hgroup>
    }
    <div class="aside">
      <Glimpses doze={round.doze}/>
      if round.kind != :free { <FreeLink parade_name={round.request.parade_name()}/> }
    </div>
  </header>
}
