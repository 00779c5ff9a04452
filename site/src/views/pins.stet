// Choosing a pin, and saying which pins are set aside.
import widgets/dialog
import ../rules/color { Rgb, hex, percent }
import ../rules/ink { Ink, InkIds }
import ../rules/pinning { Reason }
import ../studio
import ./parts { Chip }

pub view PinDialog(wanted: Rgb, on.close) {
  var ticked = present_ids(wanted)
  live stock = ink.in_stock(studio.job.inks)
  live inks = @stock.filter(it => @ticked.has(it.id))
  live ids = ink.ids_of(@inks)
  live printed = ink.all_over(studio.job.paper, @inks)
  live apart = color.difference(wanted, @printed)

  fn submit() {
    studio.change(job => job.overrides.pin(wanted, @ids))
    on.close()
  }

  <dialog.Dialog aria-label="Pin {hex(wanted)}" class="pin-dialog" on.close={on.close()}>
    <form on.submit={submit()}>
      <h2>"Pin {hex(wanted)}"</h2>
      <fieldset>
        <legend>"Tick the inks to print it with, or none for bare paper"</legend>
        for listed in @stock {
          <label class="inline">
            <input
              type="checkbox"
              checked={@ticked.has(listed.id)}
              on.change={
                if checked { @ticked.add(listed.id) } else { @ticked.swap_remove(listed.id) }
              }
            />
            <Chip color={listed.color}/>{listed.title()}
          </label>
        }
      </fieldset>
      <div class="proof">
        <Patch title="Wanted" shade={wanted}/>
        <Patch title="Printed" shade={@printed}/>
      </div>
      <p role="status">
        "{ink.names_of(@inks)} is {percent(@apart)} off"
        if @apart > studio.job.settings.tolerance {
          ", which is beyond the tolerance."
        } else {
          "."
        }
        if not would_hold(wanted, @ids) {
          " This pin would be set aside, until the limit has room for it."
        }
      </p>
      <footer>
        <button class="primary">"Pin"</button>
        <button type="button" on.click={on.close()}>"Cancel"</button>
      </footer>
    </form>
  </dialog.Dialog>
}

view Patch(title: Str, shade: Rgb) {
  <div><i style.background-color={color.css(shade)}></i>"{title}: {hex(shade)}"</div>
}

// The color's pin, or else the inks that the plan has given it.
fn present_ids(wanted: Rgb) -> InkIds {
  if studio.job.overrides.pins.get(wanted) is some(ids) { return ids }
  found = studio.plan.separation.matches.get(wanted) else return InkIds()
  ink.ids_of(ink.members(studio.plan.separation.inks, found.recipe))
}

fn would_hold(wanted: Rgb, ids: InkIds) -> Bool {
  var tried = copy studio.job
  tried.overrides.pin(wanted, ids)
  pins = pinning.take_pins(tried, studio.plan.artwork.swatches)
  not pins.set_aside.has(wanted)
}

pub view PinsSetAside() {
  for wanted, reason in studio.plan.pins.set_aside {
    <p class="alert warning set-aside"><Chip color={wanted}/>{explain(wanted, reason)}</p>
  }
}

fn explain(wanted: Rgb, reason: Reason) -> Text {
  ids = studio.job.overrides.pins[wanted]
  inks = ink.in_printing_order(studio.job.inks.filter(it => ids.has(it.id)))
  cause: Text = match reason {
    :out_of_stock => {
      missing = inks.filter(it => not it.is_in_stock).map(it => it.title())
      "{missing.join(" and ")} {if missing.size == 1 { "is" } else { "are" }} out of stock"
    }
    :past_limit =>
      "it would take the pinned inks past the limit of {studio.job.settings.screen_limit}"
  }

  "The pin of {hex(wanted)} to {ink.names_of(inks)} is set aside, since {cause}."
}
