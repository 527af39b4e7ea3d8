import ./link
import ./playbill { Act }
import ./request { Request }
import ./surprise

// Finds any request by its name.
pub fn find(name: Str) -> Request? {
  if name.strip_prefix(link.name_prefix) is some(code) {
    link.open(code)
  } else {
    find_built_in(name)
  }
}

// Finds one of the nine or a surprise, by a name such as "boat" or "surprise-42". Only these have
// parades of their own.
pub fn find_built_in(name: Str) -> Request? {
  if Act.from_name(name) is some(act) { return act.request() }
  digits = try name.strip_prefix(surprise.name_prefix)
  surprise.request_for(try digits.to_int())
}

expect find("boat")?.name == "boat" and find("surprise-42")?.name == "surprise-42"
expect find(each("", "dragon", "surprise-", "surprise-x", "sent-", "sent-x")) is none
