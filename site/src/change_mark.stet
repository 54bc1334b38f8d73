// The mark on an order whose meeting has changed.
import locale
import ../../src/rosters { Meeting }

// It's in words, so that it shows on paper too.
pub view ChangeMark(was: Meeting) {
  <p class="change"><strong class="badge">"Changed"</strong>" {what_it_was(was)}"</p>
}

pub fn what_it_was(was: Meeting) -> Text { "Was {locale.time(was.time)} at {was.place}" }
