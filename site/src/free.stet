// The parts of the painting screen that only a free picture has.
import icons { Icon }
import router
import ./play { KeptNote }
import ./requests { new_surprise_name }
import ./rules/album { Keepsake }
import ./rules/playbill { Act }

const any_surprise = "surprise"

// A screen starts over when its address changes.
pub view ParadePicker(name: Text) {
  fn switch_to(choice: Str) {
    router.push("/free/{if choice == any_surprise { new_surprise_name() } else { Text(choice) }}")
  }

  <label class="parade-picker">
    "Parade"
    <select value={name} on.change={switch_to(value)}>
      for act in Act.all { <option value={act.name}>"The {act.name}"</option> }
      if Act.from_name(name) is none { <option value={name}>"This surprise"</option> }
      <option value={any_surprise}>"A new surprise"</option>
    </select>
  </label>
}

// `picture` is none if it's blank.
pub view FreeFinished(picture: Keepsake?, on.retry) {
  <footer class="controls finished">
    <section class="own-picture" tabindex="-1" autofocus aria-label="Your picture">
      <h2>{picture?.wish else "Nothing came into view"}</h2>
    </section>
    <div class="tools">
      <button on.click={on.retry()}><Icon name={icons.rotate_ccw}/>"Start over"</button>
      <p><KeptNote is_blank={picture is none}/></p>
    </div>
  </footer>
}
