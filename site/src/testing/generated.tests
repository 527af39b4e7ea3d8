// The types from which random requests and plays are generated.
import ../rules/playbill { Act }
import ../rules/request { Request }
import ../rules/round { Round }
import ../rules/surprise

// One of the nine requests, or a surprise.
pub type Choice = written(Act) | made_up(seed: Int)

pub fn Choice.request(self) -> Request {
  match self {
    :written(act) => act.request()
    :made_up(seed) => surprise.request_for(seed)
  }
}

// How many milliseconds late a press is, if it's near enough to be forgiven.
pub type Slip = Int where -200 <= it <= 200

type Seconds = Int where 0 <= it <= 12
type ManyTicks = Int where 0 <= it <= 9000

// Generated numbers lean toward small ones, so each length of wait has a case of its own.
pub type Wait = at_once | brief(ticks: u8) | medium(seconds: Seconds, ticks: u8) | long(ManyTicks)

pub fn Wait.pass_in(self, edit round: Round) {
  total = match self {
    :at_once => 0
    :brief(ticks) => Int(ticks)
    :medium(seconds, ticks) => 100 * seconds + Int(ticks)
    :long(ticks) => ticks
  }

  for _ in 0..total { round.advance(10.0) }
}

// The sender winds back after each of `winds_after`, waits once more, and stares. The lids may
// fall.
type SendersGlimpse { winds_after: List<Wait>, last_wait: Wait, ticks_held: Int }
  where winds_after.size <= 3 and 0 <= ticks_held <= 420

// Someone who paints a free picture.
pub type Sender { glimpses: List<SendersGlimpse> } where 1 <= glimpses.size <= 5

// The round as their last glimpse leaves it.
pub fn Sender.paint_in(self, lender: Request) -> Round {
  var round = Round(lender, kind: :free)
  for glimpse in @glimpses {
    for wait in glimpse.winds_after {
      wait.pass_in(edit round)
      round.wind_back()
    }

    glimpse.last_wait.pass_in(edit round)
    round.press(:key(" "))
    for _ in 0..glimpse.ticks_held {
      if round.doze.phase == :open { round.advance(10.0) }
    }

    round.release(:key(" "))
  }

  round
}
