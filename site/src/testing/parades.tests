// Looks into the parades that plans are staged as.
import ../rules/parade { Kite, Streak, stage_half_width }
import ../rules/playbill { Act }
import ../rules/request { Request }
import ../rules/sight
import ../rules/staging { Plan, twin_of }
import ./rounds { play }

pub fn expect_fair(request: Request, plan: Plan) {
  expect play(request, request.cues).judged.overall == 100

  // The target has just the kites that were planned, and none of them is cut off.
  planned = plan.tableaus.flat_map(tableau => tableau.kites.map(it => (it.shape, it.dye)))
  expect request.target().map(streak => (streak.shape, streak.dye)) == planned
  expect request.target().filter(streak => not is_wholly_in_view(streak)) == []

  // No two kites look alike, so one catch can never count for two parts.
  looks = request.parade.kites.map(it => (it.shape, it.dye, it.size))
  expect Set.of(looks).size == looks.size

  // No kite is on the stage as it jumps back to the start.
  parade = request.parade
  for it in parade.kites {
    for clock in [it.due + parade.lap_ms / 2 - 1, it.due + parade.lap_ms / 2] {
      expect parade.x_of(it, clock).abs() > F64(stage_half_width + it.size / 2)
    }
  }
}

fn is_wholly_in_view(streak: Streak) -> Bool {
  scale = streak.size / 100.0
  streak.shape.stencil().outlines.all(outline => outline.all(point => {
    (streak.y + point.y * scale).abs() < sight.reach_at(streak.x + point.x * scale)
  }))
}

// The kite that's there to be mistaken for this one, if the parade had room for it.
pub fn twin_in(request: Request, original: Kite) -> Kite? {
  twin = twin_of(original)
  request.parade.kites.first_where(
    it => (it.shape, it.dye, it.size) == (twin.shape, twin.dye, twin.size)
  )
}

pub fn whale_twin() -> Kite {
  Act.whale.request().parade.kites.first_where(it => it.shape == :whale and it.dye == :blue)
    else panic("the whale has no twin")
}
