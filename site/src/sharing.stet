// Links to a figure, coming in and going out. The address holds the figure after its "#".
import browser
import router
import widgets/toasts
import ./game
import ./rules/drawing { Drawing }
import ./rules/link
import ./samples { Sample }

// The warning has to be seen for five seconds, and the page may take a moment to paint it.
const warning_time = 6s

var has_opened = false

task open_address {
  restart on router.fragment()

  // The page changes its own address to match each new figure, and there's nothing to open then.
  if @has_opened and router.fragment() == link.encode(game.drawing.figure) { return }
  @has_opened = true

  if link.decode(router.fragment()) is some(figure) {
    // An older link spells the same figure another way, and mustn't cost it its scribble.
    if figure != game.drawing.figure { game.open_from_address(Drawing.through(figure)) }

    // It gets its count now, so that Undo and Redo come back to this very address.
    game.update_address()
  } else {
    game.open_from_address(Drawing.of(Sample.hello.scribble()))
    if not router.fragment().is_empty() {
      // A toast's time runs out even in a tab that's hidden.
      while not Window.is_visible() { await Window.wait_for(["visibilitychange"]) }
      toasts.show(
        "That link's figure couldn't be read, so here's one of ours.",
        kind: :warning,
        duration: warning_time,
      )
    }
  }
}

// The browser reports each link that's opened in this tab, even one to the address that it's at,
// and none of the page's own changes.
task stop_drawing_at_link {
  loop {
    await Window.wait_for(["popstate"])
    game.set_keeps_drawing(false)
  }
}

pub action copy_link() {
  skip if running

  address = "{window.origin}{window.location.pathname}#{link.encode(game.drawing.figure)}"
  if await Clipboard.write(address) {
    toasts.show("Link copied. Whoever opens it will see this figure traced.", kind: :success)
  } else {
    game.update_address()
    toasts.show("This browser wouldn't copy the link. Copy it from the address bar.", kind: :error)
  }
}
