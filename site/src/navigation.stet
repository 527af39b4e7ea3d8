// The ways into a round that several screens offer.
import icons { Icon }
import router
import ./addresses
import ./rules/surprise

pub view FreeLink(parade_name: Str) {
  <a class="button free-link" href={addresses.paint_freely(parade_name)}>
    <Icon name={icons.brush}/>"Paint freely"
  </a>
}

pub view SurpriseButton() {
  <button class="primary" on.click={router.push(addresses.paint(new_surprise_name()))}>
    <Icon name={icons.dices}/>"Surprise me"
  </button>
}

pub fn new_surprise_name() -> Text { "{surprise.name_prefix}{Random.below(1_000_000)}" }
