// The controls that several forms share.
import ../../src/towns { Town }

// An input and its label. If what's typed is refused, Stet puts the reason after the label, inside
// the div.
pub view Field(label: Str, ...input) {<div><label>{label} <input .../></label></div>}

// The end of a form. Cancel resets it, so that a kept draft doesn't come back.
pub view FormButtons(submit: Str, on.cancel) {
  <footer>
    <button class="primary">{submit}</button>
    <button
      type="button"
      on.click={
        form.reset()
        on.cancel()
      }
    >
      "Cancel"
    </button>
  </footer>
}

pub view TownOptions(all_towns: [Town]) {
  <option value="">"Choose a town"</option>
  for town in all_towns { <option value={town.id}>{town.name}</option> }
}
