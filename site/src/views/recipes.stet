// Match's list of colors, with how each is printed and the ways to overrule that.
import fields
import icons { Icon }
import extra/data_table
import widgets/menus
import ../rules/color { Rgb, hex, percent }
import ../rules/ink
import ../rules/ladder { Rung }
import ../rules/matching { Match }
import ../studio
import ./merge_dialog { MergeDialog }
import ./parts { Chip, ColorCode }
import ./pins { PinDialog }

// A color that has no cells to print has no `printed` or `difference`.
data Recipe {
  code: Text,
  wanted: Rgb,
  printed: Rgb? = none,
  inks: Text,
  difference: Int? = none,
  advice: Text = "",
  is_off_by_choice: Bool = false,
}

Recipe is fields.Fields

fn recipe_for(found: Match, rungs: [Rung]) -> Recipe {
  Recipe {
    code: hex(found.swatch.color),
    wanted: found.swatch.color,
    printed: found.printed,
    inks: ink.names_of(ink.members(studio.plan.separation.inks, found.recipe)),
    difference: found.difference(),
    advice: if found.is_unmatched() { advice_for(found, rungs) } else { "" },
    is_off_by_choice: found.is_off_by_choice(),
  }
}

fn advice_for(found: Match, rungs: [Rung]) -> Text {
  present = studio.job.settings.screen_limit
  match ladder.advice_for(rungs, found.swatch.color, found.difference(), present) {
    :would_match(limit) => "Unmatched. A limit of {limit} would match it."
    :would_bring_back_pin(limit) => "Unmatched. A limit of {limit} would bring back its pin."
    :would_bring_nearer(limit, off_by) =>
      "Unmatched. A limit of {limit} would bring it to {percent(off_by)} off."
    :no_help => "Unmatched, and a higher limit won't help."
  }
}

// Colors that have no cells to print are listed too, so that every choice can be taken back.
fn rows_without_cells(covered: Set<Rgb>) -> List<Recipe> {
  covered.union(studio.job.overrides.colors())
    .filter(wanted => not studio.plan.separation.matches.has(wanted))
    .map(wanted => Recipe {
      code: hex(wanted),
      wanted,
      inks: if covered.has(wanted) { "Covered by the line color" } else { "No cells to print" },
    })
}

// The colors that can't be matched come first, and then those that are off by choice.
pub view Recipes(rungs: [Rung]) {
  var merging: Rgb? = none
  var pinning: Rgb? = none
  live covered = Set.of(studio.troubles.covered)
  live recipes = studio.plan.separation.matches.values()
      .sorted_by(it => (it.is_close, it.is_off_by_choice()))
      .map(it => recipe_for(it, rungs))
    + rows_without_cells(@covered)
  live columns = [
    data_table.column("code", "Wanted, printed", sortable: false),
    data_table.column("inks", "Printed with"),
    data_table.column("difference", "Off by", numeric: true),
    data_table.actions_column("Overrule", width: 48),
  ]
  live table = data_table.table(@recipes, recipe => recipe.code, @columns)

  fn can_merge(wanted: Rgb) -> Bool {
    (studio.plan.separation.matches.has(wanted) or @covered.has(wanted))
      and studio.plan.separation.matches.size + @covered.size > 1
  }

  <data_table.Table
    table={@table}
    label="How each color is printed"
    empty="No colors yet."
    cards={false}
    class="recipes"
    tabindex="-1"
  >
    view cell(recipe, field) {
      match field {
        "code" => {
          <span class="pair">
            <Chip color={recipe.wanted}/>
            if recipe.printed is some(printed) { <Chip color={printed}/> }
            <code>{recipe.code}</code>
          </span>
          <Merged into={recipe.wanted}/>
        }
        "inks" => {
          <span class="recipe">{recipe.inks}</span>
          <Badges wanted={recipe.wanted}/>
          if not recipe.advice.is_empty() { <small class="danger">{recipe.advice}</small> }
          if recipe.is_off_by_choice {
            <small class="warning">"Beyond the tolerance, by your choice."</small>
          }
        }
        "difference" => if recipe.difference is some(apart) { "{percent(apart)}" }
        else => <ColorMenu
          wanted={recipe.wanted}
          can_merge={can_merge(recipe.wanted)}
          on.merge={@merging = recipe.wanted}
          on.pin={@pinning = recipe.wanted}
        />
      }
    }
  </data_table.Table>
  if @table.page_count > 1 { <data_table.Footer table={@table}/> }
  if @merging is some(first) { <MergeDialog first={first} on.close={@merging = none}/> }
  if @pinning is some(wanted) { <PinDialog wanted={wanted} on.close={@pinning = none}/> }
}

view Badges(wanted: Rgb) {
  if studio.job.overrides.line == wanted { <span class="badge">"Line color"</span> }
  if studio.plan.pins.set_aside.has(wanted) {
    <span class="badge warning">"Pin set aside"</span>
  } else if studio.job.overrides.pins.has(wanted) {
    <span class="badge">"Pinned"</span>
  }
}

view Merged(into: Rgb) {
  live shades = studio.job.overrides.merged_into(into)

  if not @shades.is_empty() {
    <ul class="merged" aria-label="Merged into {hex(into)}">
      for shade in @shades {
        <li>
          <ColorCode color={shade}/>
          <button
            class="ghost icon"
            aria-label="Unmerge {hex(shade)}"
            data-tip="Unmerge"
            on.click={studio.change(job => job.overrides.unmerge(shade))}
          >
            <Icon name={icons.x}/>
          </button>
        </li>
      }
    </ul>
  }
}

view ColorMenu(wanted: Rgb, can_merge: Bool, on.merge, on.pin) {
  <menus.Menu
    id="overrule-{wanted}"
    class="ghost icon"
    aria-label="Overrule {hex(wanted)}"
    data-tip="Overrule the plan"
  >
    view label() { <Icon name={icons.ellipsis}/> }
    <menus.MenuItem disabled={not can_merge} on.click={on.merge()}>
      "Merge into another color…"
    </menus.MenuItem>
    if studio.job.overrides.line == wanted {
      <menus.MenuItem on.click={studio.change(job => job.overrides.unmark_line())}>
        "Stop using it as the line color"
      </menus.MenuItem>
    } else {
      <menus.MenuItem on.click={studio.change(job => job.overrides.mark_line(wanted))}>
        "Make it the line color"
      </menus.MenuItem>
    }
    <menus.MenuItem on.click={on.pin()}>"Pin to a mix…"</menus.MenuItem>
    if studio.job.overrides.pins.has(wanted) {
      <menus.MenuItem on.click={studio.change(job => job.overrides.unpin(wanted))}>
        "Unpin"
      </menus.MenuItem>
    }
  </menus.Menu>
}
