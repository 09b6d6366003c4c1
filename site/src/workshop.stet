// The dialog in which to make a film.
import icons { Icon }
import unicode
import ./draft
import ./easel { Easel }
import ./frame { Frame }
import ./own_films
import ./paint { Layer }
import ./popup { Popup }
import ./puzzle { Name, longest_name, make_puzzle }
import ./verdict { Par, highest_par }

pub view Workshop(on.close) {
  <Popup title="Workshop" on.close={on.close()}>
    <div class="opening">
      <label>
        "Wand"
        <select value={draft.design.frame} on.change={draft.choose_frame(value)}>
          for frame in Frame.all { <option value={frame.name}>{frame.label}</option> }
        </select>
      </label>
      <p>
        "Pick a letter or a number, and press patches to paint it on. Or go to a patch with the arrow keys, and type."
      </p>
    </div>
    <div class="easels">
      for layer in Layer.all { <Easel layer={layer}/> }
    </div>
    <div class="verdict" class.playable={draft.verdict is :par(_)}>
      <p role="status">{draft.verdict.words()}</p>
      <button disabled={not draft.can_undo} on.click={draft.take_back()}>
        <Icon name={icons.undo_2}/>"Undo"
      </button>
    </div>
    <div class="finishing"><FindForm/><SaveForm on.saved={on.close()}/></div>
  </Popup>
}

view FindForm() {
  var par: Par = 3

  <form on.submit={draft.search(@par)}>
    <label>
      "Par to find"
      <select value={edit @par}>
        for turns in 1..=highest_par { <option value={turns}>{turns}</option> }
      </select>
    </label>
    <button>"Find a dip"</button>
    <p id="search" role="status">
      if draft.search.running { "Searching…" }
      if draft.missed_par is some(missed) { "No dip found for par {missed}." }
    </p>
  </form>
}

view SaveForm(on.saved) {
  var typed = ""
  var was_refused = false

  live name = Name.of(unicode.trim(@typed))
  live has_par = draft.verdict is :par(_)
  live shows_refusal = @was_refused and @name is none

  fn save() {
    @was_refused = @name is none
    own_films.receive(make_puzzle(@name else return, draft.design) else return)
    draft.drop_search()
    on.saved()
  }

  <form on.submit={save()}>
    <label>
      "Name"
      <input autocomplete="off" aria-invalid={@shows_refusal} value={edit @typed}/>
    </label>
    <button class="primary" disabled={not @has_par}>"Save"</button>
    <p id="saving" role="status">
      if not @has_par {
        "Saving needs a par."
      } else if @shows_refusal {
        "A name needs 1 to {longest_name} characters."
      }
    </p>
  </form>
}
