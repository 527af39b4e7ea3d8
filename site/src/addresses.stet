// The address of each screen, for every link that leads to it. app.stet has the screens themselves.
import ./rules/link

pub const home: Href = "/"
pub const requests: Href = "/requests"
pub const gallery: Href = "/gallery"

// Where any request is painted. A friend's has all of its code after the `#`.
pub fn paint(request_name: Str) -> Href {
  if request_name.strip_prefix(link.name_prefix) is some(code) {
    "/sent#{code}"
  } else {
    "/paint/{request_name}"
  }
}

pub fn paint_freely(parade_name: Str) -> Href { "/free/{parade_name}" }
