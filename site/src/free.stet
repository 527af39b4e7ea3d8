// The parts of the painting screen that only a free picture has.
import router
import ./addresses
import ./navigation { new_surprise_name }
import ./rules/album { Keepsake }
import ./rules/playbill { Act }
import ./rules/title { Title }
import ./saved
import ./send { SendOffer }
import ./title_field { TitleField }

const any_surprise = "surprise"

// A screen starts over when its address changes.
pub view ParadePicker(name: Text) {
  fn switch_to(choice: Str) {
    chosen = if choice == any_surprise { new_surprise_name() } else { Text(choice) }
    router.push(addresses.paint_freely(chosen))
  }

  <label class="parade-picker">
    "Parade"
    <select value={name} on.change={switch_to(value)}>
      for act in Act.all { <option value={act.name}>"The {act.name}"</option> }
      if Act.from_name(name) is none { <option value={name}>"This surprise"</option> }
      <option value={any_surprise}>"A new surprise"</option>
    </select>
  </label>
}

// `kept` is the picture with its number in the gallery, or none if it's blank.
pub view OwnPicture(kept: (Int, Keepsake)?) {
  <section class="own-picture" tabindex="-1" autofocus aria-label="Your picture">
    if kept is some((number, picture)) {
      <JustPainted number={number} picture={picture}/>
    } else {
      <h2>"Nothing came into view"</h2>
    }
  </section>
}

view JustPainted(number: Int, picture: Keepsake) {
  // The picture is still here to be named if it couldn't be saved, or another tab takes it down.
  var own_title = picture.wish
  live saved_title: Text? = if saved.kept.keepsakes.get(number) is some(hung)
      and hung.is_same_free_picture(picture) {
    hung.wish
  } else {
    none
  }

  live title = @saved_title else @own_title

  fn retitle(next: Title) {
    @own_title = next
    if @saved_title is not none { saved.retitle(number, picture, next) }
  }

  <h2>{@title}</h2>
  <TitleField title={@title} on.retitle={retitle(value)}/>
  <SendOffer picture={Keepsake { ..picture, wish: @title }}/>
}
