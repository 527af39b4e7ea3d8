import ../testing/samples { still_sun }

fn sun_at(y: F64) -> Streak { Streak { ..still_sun, y } }

fn names_for(picture: [Streak], target: [Streak]) -> Text {
  Shortfall {
    parts_found: 0,
    parts_wanted: 1,
    limit: 0,
    lacks: find_lacks(picture, target),
  }.name_kites()
}

test "kites of one color and shape are counted together, wherever they come in the target" {
  aqua_sun = Streak { ..still_sun, dye: :red }
  target = [sun_at(-60.0), aqua_sun, sun_at(0.0), sun_at(60.0)]
  expect names_for([], target) == "It's missing the red suns and the aqua sun."
  expect names_for([sun_at(0.0)], target) == "It's missing two of the red suns and the aqua sun."
  expect names_for(target[..3], target) == "It's missing one of the red suns."
  expect find_lacks(target, target) == []
}

test "any shape can come several times in a sent target" {
  (shape, plural): (Shape, Str) = each(
    (:waves, "waves"),
    (:bubbles, "bubbles"),
    (:fish, "fish"),
    (:butterfly, "butterflies"),
    (:boat, "boats"),
  )

  target = List.filled_by(5, i => Streak { ..sun_at(F64(i)), shape })
  expect names_for([], target) == "It's missing the red {plural}."
  expect names_for(target[..1], target) == "It's missing four of the red {plural}."
}
