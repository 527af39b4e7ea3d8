// The page's frame, and the address of each screen.
import calls { CallError }
import icons { Icon }
import router
import ./play { Play }
import ./requests { Requests }
import ./rules/playbill { Act }
import ./saved

const title = "Painting With Your Eyelids"

view Layout(children: view()) {
  screen = router.segments().first() else ""

  <div class="dark">
    <header class="masthead">
      <a class="name" href="/"><Icon name={icons.eye_closed}/>{title}</a>
      <nav>
        <a href="/requests" aria-current={if screen == "requests" { "page" }}>
          "Requests"
        </a>
      </nav>
    </header>
    children()
  </div>
}

view HomeScreen() at "/" in Layout {
  // This is chosen once, so that earning a star doesn't whisk the picture away.
  var act = saved.kept.suggested_act()

  <title>{title}</title>
  <Play request={@act.request()}/>
}

view PaintScreen(name: Text) at "/paint/{name}" in Layout {
  if Act.from_name(name)?.request() is some(request) {
    <title>"{request.wish} · {title}"</title>
    <Play request={request}/>
  } else {
    <Lost/>
  }
}

view RequestsScreen() at "/requests" in Layout {
  <title>"Requests · {title}"</title>
  <Requests/>
}

view ErrorScreen(error: CallError) at else in Layout { <Lost/> }

view Lost() {
  <title>{title}</title>
  <main class="wall">
    <hgroup>
      <h1>"No parade comes this way"</h1>
      <p><a href="/requests">"Choose a request"</a>" to find one."</p>
    </hgroup>
  </main>
}
