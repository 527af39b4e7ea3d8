// The page's frame, and which screen each address leads to.
import calls { CallError }
import icons { Icon }
import router
import widgets/toasts
import widgets/tooltips
import ./addresses
import ./gallery { Gallery }
import ./play { Play }
import ./requests { Requests }
import ./rules/catalog
import ./rules/link
import ./rules/outcome { free_picture, outcome_of }
import ./saved

const title = "Painting With Your Eyelids"

// The gallery only gets pictures that a round made.
claim before saved.keep(kept) {
  any outcome_of(_) returned outcome { identical(outcome.keepsake, some(kept)) }
    or any free_picture(_) returned picture { identical(picture, some(kept)) }
}

view Layout(children: view()) {
  <div class="dark">
    <header class="masthead">
      <a class="name" href={addresses.home}><Icon name={icons.eye_closed}/>{title}</a>
      <nav>
        <NavLink to={addresses.requests} label="Requests"/>
        <NavLink to={addresses.gallery} label="Gallery"/>
      </nav>
    </header>
    if saved.is_unreadable {
      <p class="damage" role="alert">
        "Your saved pictures and stars couldn't be read. Your next picture starts a new gallery."
      </p>
    }
    children()
    <toasts.ToastList/>
    <tooltips.Tooltips/>
  </div>
}

view NavLink(to: Href, label: Str) {
  is_current = router.segments() is [only] and "/{only}" == "{to}"

  <a href={to} aria-current={if is_current { "page" }}>
    {label}
  </a>
}

view HomeScreen() at "/" in Layout {
  // This is chosen once, so that earning a star doesn't whisk the picture away.
  var act = saved.kept.suggested_act()

  <title>{title}</title>
  <Play request={@act.request()}/>
}

view PaintScreen(name: Text) at "/paint/{name}" in Layout {
  if catalog.find_built_in(name) is some(request) {
    <title>"{request.wish} · {title}"</title>
    <Play request={request}/>
  } else {
    <Lost/>
  }
}

view FreeScreen(name: Text) at "/free/{name}" in Layout {
  if catalog.find_built_in(name) is some(request) {
    <title>"Paint freely · {title}"</title>
    <Play request={request} kind={:free}/>
  } else {
    <Lost/>
  }
}

// The code is in the fragment, which a browser never sends to the host.
view SentScreen() at "/sent" in Layout {
  live sent = link.open(router.fragment())

  if @sent is some(request) {
    <title>"{request.wish} · {title}"</title>
    <Play key={request.name} request={request}/>
  } else {
    <title>{title}</title>
    <main class="wall">
      <hgroup>
        <h1>"This link is damaged"</h1>
        <p>
          "Ask your friend to send all of it again, or "
          <a href={addresses.requests}>"choose a request"</a>"."
        </p>
      </hgroup>
    </main>
  }
}

view RequestsScreen() at "/requests" in Layout {
  <title>"Requests · {title}"</title>
  <Requests/>
}

view GalleryScreen() at "/gallery" in Layout {
  <title>"Gallery · {title}"</title>
  <Gallery/>
}

view ErrorScreen(_: CallError) at else in Layout { <Lost/> }

view Lost() {
  <title>{title}</title>
  <main class="wall">
    <hgroup>
      <h1>"No parade comes this way"</h1>
      <p><a href={addresses.requests}>"Choose a request"</a>" to find one."</p>
    </hgroup>
  </main>
}
