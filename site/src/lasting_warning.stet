// The box for a message that mustn't fade as a toast does.
import page

// Something that the user still has to do, which stays until they dismiss it.
pub view LastingWarning(about: Str, children: view(), on.dismiss) {
  var id = page.uuid()

  // It may appear in a part of the screen that they've scrolled past.
  task show { Window.scroll_into_view("warning-{@id}") }

  <div id="warning-{@id}" class="alert warning lasting screen-only" role="alert">
    <p>children()</p>
    <button
      class="small"
      aria-label="Dismiss the message about {about}"
      on.click={await on.dismiss()}
    >
      "Dismiss"
    </button>
  </div>
}
