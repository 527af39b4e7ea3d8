// The screen where finished pictures hang.
import widgets/dialog
import ./addresses
import ./rules/album { Keepsake }
import ./rules/catalog
import ./saved
import ./send { SendOffer }
import ./thumbnail { Thumbnail, save_postcard }
import ./title_field { TitleField }
import ./verdict { Figures, Stars }

// Each picture takes a moment to develop, so a large gallery is hung a few at a time.
const batch = 12

pub view Gallery() {
  var shown = batch
  var chosen: Int? = none
  live numbers = saved.kept.newest_first()

  // Another tab can take the chosen picture down, and it isn't chosen if it comes back.
  task forget_a_lost_choice {
    run while @chosen is some(number) and not saved.kept.keepsakes.has(number)

    @chosen = none
  }

  <main class="wall" tabindex="-1">
    <header>
      <hgroup><h1>"Gallery"</h1><p>"All that you've seen with your eyes shut."</p></hgroup>
      <p class="tally">{@numbers.size.with_noun("picture", "pictures")}</p>
    </header>
    <ul class="frames">
      if @numbers.is_empty() { <li><EmptyFrame/></li> }
      for number in @numbers[..min(@shown, @numbers.size)] {
        keepsake = saved.kept.keepsakes.get(number) else continue
        <li><Frame number={number} keepsake={keepsake} on.choose={@chosen = number}/></li>
      }
    </ul>
    if @numbers.size > @shown {
      <button on.click={@shown += batch}>"Show older pictures"</button>
    }
    if @chosen is some(number) and saved.kept.keepsakes.get(number) is some(keepsake) {
      <CloseLook number={number} keepsake={keepsake} on.close={@chosen = none}/>
    }
  </main>
}

view EmptyFrame() {
  <a class="frame" href={addresses.home}>
    <Thumbnail streaks={[]} label="A blank eyelid"/>
    <strong>
      if not saved.is_unreadable { "Nothing hangs here yet. " }
      "Paint a picture!"
    </strong>
  </a>
}

view Frame(number: Int, keepsake: Keepsake, on.choose) {
  <button class="frame" on.click={on.choose()}>
    <Thumbnail streaks={keepsake.streaks} label="Picture {number}"/>
    <strong>{keepsake.wish}</strong>
    <span class="caption">
      <span>"No. {number}"</span>
      if keepsake.is_free() {
        <span>"Painted freely"</span>
      } else {
        <span>"{keepsake.judged.overall}% "<Stars overall={keepsake.judged.overall}/></span>
      }
    </span>
  </button>
}

view CloseLook(number: Int, keepsake: Keepsake, on.close) {
  <dialog.Dialog class="close-look" aria-label="A closer look" on.close={on.close()}>
    <h2>{keepsake.wish}</h2>
    if keepsake.is_free() {
      <div class="pair alone"><Thumbnail streaks={keepsake.streaks} label="Your picture"/></div>
      <div class="own-picture">
        <TitleField title={keepsake.wish} on.retitle={saved.retitle(number, keepsake, value)}/>
        <SendOffer picture={keepsake}/>
      </div>
    } else {
      <Comparison keepsake={keepsake}/>
    }
    <footer class="row">
      <button
        on.click={
          saved.take_down(number)
          on.close()
        }
      >
        "Take down"
      </button>
      <button
        on.click={await save_postcard(keepsake.streaks, keepsake.wish, "afterimage-{number}.png")}
      >
        "Save as a postcard"
      </button>
      <a class="button" href={address_of(keepsake)}>"Paint it again"</a>
      <button class="primary" autofocus on.click={on.close()}>"Close"</button>
    </footer>
  </dialog.Dialog>
}

view Comparison(keepsake: Keepsake) {
  <div class="pair">
    <figure>
      <Thumbnail streaks={keepsake.streaks} label="Your picture"/>
      <figcaption>"What you saw: {keepsake.judged.overall}% alike"</figcaption>
    </figure>
    if catalog.find(keepsake.request) is some(request) {
      <figure>
        <Thumbnail streaks={request.target()} label="The target"/>
        <figcaption>"What was asked for"</figcaption>
      </figure>
    }
  </div>
  if keepsake.shortfall is some(shortfall) { <p>{shortfall.name_kites()}</p> }
  <Figures judged={keepsake.judged} shortfall={keepsake.shortfall}/>
}

// Where a picture was painted.
fn address_of(keepsake: Keepsake) -> Href {
  if keepsake.is_free() {
    addresses.paint_freely(keepsake.request)
  } else {
    addresses.paint(keepsake.request)
  }
}
