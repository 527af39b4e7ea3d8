// The field in which a free picture is retitled.
import ./rules/title { Title, most_characters, title_from, untitled }

// Each key is saved, so there's no button to forget. Text that grows too long has been saved on its
// way there, so a refusal puts back the title from before the typing began.
pub view TitleField(title: Text, on.retitle: Title) {
  var draft: Text? = none
  var old_title: Title? = none
  live is_refused = @draft is some(typed) and title_from(typed) is none

  fn hear(typed: Text) {
    if @old_title is none { @old_title = Title.of(title) }
    @draft = typed
    if (title_from(typed) else @old_title) is some(next) and next != title { on.retitle(next) }
  }

  fn end_typing() {
    @old_title = none

    // Refused text stays in the field, to be shortened.
    if not @is_refused { @draft = none }
  }

  <div class="title-field">
    <label>
      "Title"
      <input
        value={@draft else (if title == untitled { "" } else { title })}
        placeholder={untitled}
        autocomplete="off"
        enterkeyhint="done"
        aria-invalid={@is_refused}
        on.input={hear(value)}
        on.keydown.enter={end_typing()}
        on.blur={end_typing()}
      />
    </label>
    if @is_refused {
      <p role="alert">
        "A title can't have over {most_characters} characters, so the old one stays."
      </p>
    }
  </div>
}
