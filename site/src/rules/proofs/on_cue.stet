// Any target can be painted exactly, with nothing but the player's own controls.
part of round

// The page never calls this. It's only here for its claim.
pub fn paint_on_cue(request: Request) -> List<Streak> {
  claim identical(result, request.target())

  var round = Round(request)
  spec var steps = 0
  while round.doze.phase != :awake {
    invariant identical(round.doze, Request.rehearsal.given(request).after(steps).doze)
    invariant identical(round.request, request)
      and round.kind == :attempt
      and not round.is_from_click
      and round.spare_ms == 0.0
    invariant if round.doze.phase == :open {
      round.holder == :pointer(0)
    } else {
      round.holder is none
    }

    if request.is_time_to_open(round.doze) {
      round.press(:pointer(0))
    } else if request.is_time_to_shut(round.doze) {
      round.release(:pointer(0))
    } else if request.is_time_to_wind(round.doze) {
      round.wind_back()
    } else {
      round.advance(F64(tick_ms))
    }

    spec steps += 1
  }

  prove identical(round.doze.impressions, request.rehearsal())
  round.afterimage()
}
