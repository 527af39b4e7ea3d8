// The types from which random requests and plays are generated.
import ../rules/playbill { Act }
import ../rules/request { Request }
import ../rules/surprise

// One of the nine requests, or a surprise.
pub type Choice = written(Act) | made_up(seed: Int)

pub fn Choice.request(self) -> Request {
  match self {
    :written(act) => act.request()
    :made_up(seed) => surprise.request_for(seed)
  }
}

// How many milliseconds late a press is, if it's near enough to be forgiven.
pub type Slip = Int where -200 <= it <= 200
