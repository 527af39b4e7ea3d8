// Passes the browser's frames on to a round, and notices when the player has gone.
import ./rules/round { Round }

pub view Timekeeper(edit round: Round) {
  task keep_time {
    run while @round.doze.phase != :awake

    var last_frame = await Window.next_frame()
    loop {
      now = await Window.next_frame()
      @round.advance(now - last_frame)
      last_frame = now
    }
  }

  // A key or a button that's let go in another window is never reported.
  task shut_eyes_when_away {
    loop {
      await Window.wait_for(["blur", "visibilitychange"])
      @round.release_all()
    }
  }
}
