// The stage where the artist lists her inks and her paper.
import icons { Icon }
import ../rules/choosing { most_inks }
import ../rules/ink { Ink }
import ../studio
import ./parts { ColorField, Workbench, ZoomablePrint }

pub view InksStage() {
  live picture = studio.plan.separation.matched_picture()
  live is_full = studio.job.inks.size == most_inks

  <Workbench
    title="List your inks"
    intro="Tick the ones that you have. A clear ink mixes with what's under it, and an opaque one hides it. Only the useful ones get a screen."
  >
    view table() {
      <ZoomablePrint
        picture={@picture}
        label="Matched print"
        caption="The nearest that these inks come to your design."
      />
    }
    <div class="row">
      <label class="inline">
        <ColorField
          color={studio.job.paper}
          on.pick={studio.adjust("paper", job => job.paper = value)}
        />
        "Paper color"
      </label>
      <button class="end" disabled={@is_full} on.click={add_ink()}>
        <Icon name={icons.plus}/>"Add an ink"
      </button>
    </div>
    if @is_full {
      <p class="hint">"The shelf holds {most_inks} inks. Remove one to add another."</p>
    }
    if not studio.job.inks.any(it => it.is_in_stock) {
      <p class="alert warning">"There's no ink to print with. Add one, or tick one."</p>
    }
    <ul class="shelf" tabindex="-1" aria-label="Inks">
      for listed in studio.job.inks { <InkRow listed={listed}/> }
    </ul>
  </Workbench>
}

view InkRow(listed: Ink) {
  title = listed.title()

  <li class.out-of-stock={not listed.is_in_stock}>
    <input
      type="checkbox"
      aria-label="{title} is in stock"
      checked={listed.is_in_stock}
      on.change={change_ink(listed.id, "stock", it => it.is_in_stock = checked)}
    />
    <ColorField
      aria-label="Color of {title}"
      color={listed.color}
      on.pick={change_ink(listed.id, "color", it => it.color = value)}
    />
    <div class="name">
      <input
        id="ink-{listed.id}"
        aria-label="Name of ink {listed.id}"
        placeholder={title}
        maxlength="24"
        value={listed.name}
        on.input={change_ink(listed.id, "name", it => it.name = copy value)}
      />
      if studio.screens.first_where(it => it.ink.id == listed.id) is some(screen) {
        <span class="badge primary">"Screen {screen.number}"</span>
      }
    </div>
    <label class="inline">
      "Opacity"
      <input
        type="range"
        aria-label="Opacity of {title}"
        min="0"
        max="100"
        step="5"
        value={listed.opacity}
        on.input={change_ink(listed.id, "opacity", it => it.opacity = value)}
      />
      <output>"{listed.opacity}%"</output>
    </label>
    <button class="ghost icon" aria-label="Remove {title}" on.click={remove_ink(listed.id)}>
      <Icon name={icons.x}/>
    </button>
  </li>
}

fn change_ink(id: Int, field: Str, make_change: fn(edit Ink)) {
  studio.adjust("{field} of ink {id}", job => {
    var inks: List<Ink> = job.inks
    if edit inks.first_where(it => it.id == id) is some(found) { make_change(edit found) }
    job.inks = inks
  })
}

// The new ink starts as a color that the shelf can't match, if there is one.
fn add_ink() {
  id = ink.unused_id(studio.job.inks)
  color = studio.troubles.unmatched.first()?.swatch.color else 0x808080
  studio.change(job => job.inks = job.inks + [Ink { id, name: "", color, opacity: 80 }])
  Window.focus("ink-{id}")
}

fn remove_ink(id: Int) { studio.change(job => job.remove_ink(id)) }
