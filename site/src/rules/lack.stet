// Which of a target's kites a picture lacks, what to call them, and what that does to its score.
import json { Json }
import ./colors { Dye }
import ./likeness { Percent }
import ./parade { Streak }
import ./part { can_be_made_out, is_caught }
import ./shapes { Shape }

// The target has `wanted` kites of this color and shape, and the picture lacks `lost` of them.
pub data Lack { dye: Dye, shape: Shape, lost: Int, wanted: Int } where 1 <= lost <= wanted

pub Lack is Json

// The account of a picture that has a part missing. `limit` is the most that it could score.
pub data Shortfall { parts_found: Int, parts_wanted: Int, limit: Percent, lacks: List<Lack> }
  where 0 <= parts_found < parts_wanted and lacks.size > 0

pub Shortfall is Json

fn Lack.is_of(self, kite: Streak) -> Bool { kite.dye == @dye and kite.shape == @shape }

// They come in the target's order.
pub fn find_lacks(picture: [Streak], target: [Streak]) -> List<Lack> {
  claim are_the_lacks(result, picture, target)

  var lacks = List<Lack>()
  for kite in target {
    if is_caught(kite, picture) or lacks.any(lack => lack.is_of(kite)) { continue }
    alike = target.filter(it => it.dye == kite.dye and it.shape == kite.shape)
    lost = alike.count(it => not is_caught(it, picture))
    lacks.push(Lack { dye: kite.dye, shape: kite.shape, lost, wanted: alike.size })
  }

  lacks
}

// Every kite that the picture lacks is counted, just once, and none that it has.
pub spec fn are_the_lacks(lacks: [Lack], picture: [Streak], target: [Streak]) -> Bool {
  (every kite in target {
    can_be_made_out(kite, picture) or any lack in lacks { lack.is_of(kite) }
  })
    and (every lack in lacks { is_counted_right(lack, picture, target) })
    and every later in 0..lacks.size {
      every earlier in 0..later {
        lacks[earlier].dye != lacks[later].dye or lacks[earlier].shape != lacks[later].shape
      }
    }
}

spec fn is_counted_right(lack: Lack, picture: [Streak], target: [Streak]) -> Bool {
  alike = target.filter(kite => kite.dye == lack.dye and kite.shape == lack.shape)
  lack.wanted == alike.size and lack.lost == alike.count(kite => not can_be_made_out(kite, picture))
}

pub fn Shortfall.explain_limit(self) -> Text {
  "Has {@parts_found} of {@parts_wanted} parts, so it scores at most {@limit}%."
}

// As in "It's missing one of the green pines, the yellow sun and the red house."
pub fn Shortfall.name_kites(self) -> Text {
  var names = @lacks.map(lack => lack.name())
  last = names.pop() else panic("nothing is missing")
  "It's missing {if names.is_empty() { last } else { "{names.join(", ")} and {last}" }}."
}

fn Lack.name(self) -> Text {
  kind = "the {@dye.leaves} {if @wanted > 1 { plural_of(@shape) } else { @shape.name }}"
  if @lost == @wanted { kind } else { "{in_words(@lost)} of {kind}" }
}

fn plural_of(shape: Shape) -> Text {
  match shape {
    :bubbles | :fish | :waves => shape.name
    :butterfly => "butterflies"
    else => "{shape.name}s"
  }
}

fn in_words(count: Int) -> Text {
  words = ["one", "two", "three", "four", "five", "six", "seven", "eight", "nine"]
  if 1 <= count <= words.size { words[count - 1] } else { "{count}" }
}
