// The screen where a request is painted.
import ./rules/request { Request }
import ./rules/round { Round }
import ./stage { Stage }

pub view Play(request: Request) {
  var round = Round(request)

  task keep_time {
    var last_frame = await Window.next_frame()
    loop {
      now = await Window.next_frame()
      @round.advance(now - last_frame)
      last_frame = now
    }
  }

  <main class="play">
    <h1>{request.wish}</h1>
    <Stage round={@round}/>
  </main>
}
