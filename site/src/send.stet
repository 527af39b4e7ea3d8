// Sending a free picture to a friend.
import browser
import icons { Icon }
import widgets/dialog
import ./addresses
import ./rules/album { Keepsake }
import ./rules/link { Refusal }
import ./rules/request { Request }
import ./thumbnail { Thumbnail }

type Offer = sendable(Request) | refused(Refusal)

fn offer_for(picture: Keepsake) -> Offer {
  :sendable(link.send(picture) catch refusal { return :refused(refusal) })
}

pub view SendOffer(picture: Keepsake) {
  var is_open = false
  live offer = offer_for(picture)

  <div class="send-offer">
    <button class="primary" disabled={@offer is :refused(_)} on.click={@is_open = true}>
      <Icon name={icons.send}/>"Send as a request"
    </button>
    match @offer {
      :sendable(request) => if @is_open {
        <LinkDialog request={request} on.close={@is_open = false}/>
      }
      :refused(refusal) => <p>"This picture can't be sent, because {refusal.reason}"</p>
    }
  </div>
}

view LinkDialog(request: Request, on.close) {
  var origin = window.origin
  var notice = ""
  live url = "{@origin}{addresses.paint(request.name)}"

  action copy_link() {
    skip if running

    @notice = if await Clipboard.write(@url) {
      "Copied."
    } else {
      "This browser wouldn't copy it. Select the link, and copy it by hand."
    }
  }

  <dialog.Dialog class="close-look sending" aria-label="Your request" on.close={on.close()}>
    <h2>{request.wish}</h2>
    <div class="pair alone">
      <figure>
        <Thumbnail streaks={request.target()} label="The target"/>
        <figcaption>
          "Your friend gets {request.cues.size.with_noun("glimpse", "glimpses")} to match this."
        </figcaption>
      </figure>
    </div>
    <label>"Link" <input readonly value={@url} on.mount={select_on_focus(element)}/></label>
    <p role="status">{@notice}</p>
    <footer class="row">
      <button on.click={on.close()}>"Done"</button>
      <button class="primary" autofocus on.click={copy_link()}>
        <Icon name={icons.link}/>"Copy link"
      </button>
    </footer>
  </dialog.Dialog>
}

fn select_on_focus(field: HTMLInputElement) { field.on_focus(_ => field.select()) }
