// One layer of the draft: a wand whose patches are buttons, and the paints to put on them.
import ./design { Design }
import ./draft
import ./layout { Layout, reach }
import ./paint { Layer, Paint, paints_of }
import ./spectrum { band_of }

// A wand is drawn this many units across, so that its units are percentages too.
const span = 100.0

pub view Easel(layer: Layer) {
  var chosen = layer.first_paint

  <section class="easel" id={layer.name}>
    <h3>{layer.title}</h3>
    <Patches key={draft.design.frame} layer={layer} chosen={@chosen}/>
    <div class="palette" role="radiogroup" aria-label="{layer.title} to paint">
      for paint in layer.palette(draft.design, @chosen) key paint.symbol() {
        <Swatch
          layer={layer}
          paint={paint}
          is_chosen={paint == @chosen}
          on.choose={@chosen = paint}
        />
      }
    </div>
  </section>
}

view Swatch(layer: Layer, paint: Paint, is_chosen: Bool, on.choose) {
  live band = match paint {
    :pool(_) => band_of(0)
    :goal(units) => band_of(units)
    :dipped(units) => band_of(units)
  }

  <label style.background-color={@band.fill} style.color={@band.ink}>
    <input
      type="radio"
      name={layer.name}
      aria-label="{layer.title} {paint.symbol()}"
      checked={is_chosen}
      on.change={on.choose()}
    />
    <span aria-hidden="true">{paint.symbol()}</span>
  </label>
}

view Patches(layer: Layer, chosen: Paint) {
  // The Tab key stops at this patch alone, and the arrows move on from it.
  var current = 0

  live design = draft.design
  live layout = Layout(@design.film())
  live unit = span / 2.0 / reach(@layout.shape)
  live marked = if draft.verdict is :unbalanced(pool) { pool.patches } else { [] }

  fn press(patch: Int, event: KeyEvent) {
    if event.ctrl or event.alt or event.meta { return }
    if arrow(event.key) is some((across, down)) {
      Window.focus_match("#{layer.name} button", @design.frame.patch_toward(patch, across, down))
    } else {
      typed = event.key.lower_ascii()
      draft.put(paints_of(layer).first_where(paint => paint.symbol() == typed) else return, patch)
    }

    event.prevent_default()
  }

  <div class="patches" class.round={@layout.shape == :round} role="group" aria-label={layer.title}>
    <svg viewBox="{-span / 2.0} {-span / 2.0} {span} {span}" aria-hidden="true">
      for index, thread in @layout.threads key index {
        (from, to) = (thread.from.times(@unit), thread.to.times(@unit))
        <line x1={from.x} y1={from.y} x2={to.x} y2={to.y}/>
      }
    </svg>
    for patch, center in @layout.centers key patch {
      units = if layer == :dip { Int(@design.dip[patch]) } else { Int(@design.picture[patch]) }
      is_marked = @marked.has(patch)
      <button
        type="button"
        class.marked={is_marked}
        aria-label="{patch_in_words(@design, layer, patch)}{if is_marked { ", marked" } else { "" }}"
        tabindex={if patch == @current { 0 } else { -1 }}
        style.left="{span / 2.0 + center.x * @unit}%"
        style.top="{span / 2.0 + center.y * @unit}%"
        style.width="{@layout.pitch * @unit * 0.88}%"
        style.background-color={band_of(units).fill}
        style.color={band_of(units).ink}
        on.focus={@current = patch}
        on.keydown={press(patch, event)}
        on.click={draft.put(chosen, patch)}
      >
        <b>{units}</b>
        if layer == :pools { <small>{layer.paint_at(@design, patch).symbol()}</small> }
      </button>
    }
  </div>
}

table arrow(key: Str) -> (Int, Int)? {
  "ArrowLeft"  => (-1, 0)
  "ArrowRight" => (1, 0)
  "ArrowUp"    => (0, -1)
  "ArrowDown"  => (0, 1)
  else         => none
}

fn patch_in_words(design: Design, layer: Layer, patch: Int) -> Text {
  spot = design.frame.spots()[patch]
  "Row {spot.row + 1}, column {spot.column + 1}: {layer.paint_at(design, patch).symbol()}"
}
