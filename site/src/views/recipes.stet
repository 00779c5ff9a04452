// Match's list of colors, with how each is printed and the ways to overrule that.
import fields
import icons { Icon }
import extra/data_table
import widgets/menus
import ../rules/color { Rgb, hex, percent }
import ../rules/ink
import ../rules/ladder { Rung }
import ../rules/matching { Match }
import ../studio
import ./merge_dialog { MergeDialog }
import ./parts { Chip, ColorCode }

// A color that has no cells to print has no `printed` or `difference`.
data Recipe {
  code: Text,
  wanted: Rgb,
  printed: Rgb? = none,
  inks: Text,
  difference: Int? = none,
  advice: Text = "",
}
Recipe is fields.Fields

fn recipe_for(found: Match, rungs: [Rung]) -> Recipe {
  names = ink.members(studio.plan.inks, found.recipe).map(it => it.title())
  Recipe {
    code: hex(found.swatch.color),
    wanted: found.swatch.color,
    printed: found.printed,
    inks: if names.is_empty() { "Bare paper" } else { names.join(" + ") },
    difference: found.difference(),
    advice: if found.is_close { "" } else { advice_for(found.swatch.color, rungs) },
  }
}

fn advice_for(wanted: Rgb, rungs: [Rung]) -> Text {
  match ladder.limit_to_match(rungs, wanted, studio.job.settings.screen_limit) {
    some(limit) => "Unmatched. A limit of {limit} would match it."
    none => "Unmatched, and a higher limit won't help."
  }
}

// These are listed too, so that every choice can be taken back.
fn unprinted(covered: Set<Rgb>) -> List<Recipe> {
  covered
    .union(studio.job.overrides.colors())
    .filter(wanted => not studio.plan.matches.has(wanted))
    .map(wanted => Recipe {
      code: hex(wanted),
      wanted,
      inks: if covered.has(wanted) { "Covered by the line color" } else { "No cells to print" },
    })
}

// The colors that can't be matched come first.
pub view Recipes(rungs: [Rung]) {
  var merging: Rgb? = none
  live covered = Set.of(studio.plan.artwork.covered())
  live recipes =
    studio.plan.matches.values().sorted_by(it => it.is_close).map(it => recipe_for(it, rungs))
      + unprinted(@covered)
  live columns = [
    data_table.column("code", "Wanted, printed", sortable: false),
    data_table.column("inks", "Printed with"),
    data_table.column("difference", "Off by", numeric: true),
    data_table.actions_column("Overrule", width: 48),
  ]
  live table = data_table.table(@recipes, recipe => recipe.code, @columns)

  fn can_merge(wanted: Rgb) -> Bool {
    (studio.plan.matches.has(wanted) or @covered.has(wanted)) and studio.plan.matches.size + @covered.size > 1
  }

  <data_table.Table
    table={@table}
    label="How each color is printed"
    empty="No colors yet."
    cards={false}
    class="recipes"
  >
    view cell(recipe, field) {
      match field {
        "code" => {
          <span class="pair">
            <Chip color={recipe.wanted}/>
            if recipe.printed is some(printed) { <Chip color={printed}/> }
            <code>{recipe.code}</code>
          </span>
          <Merged into={recipe.wanted}/>
        }
        "inks" => {
          <span class="recipe">{recipe.inks}</span>
          if studio.job.overrides.line == recipe.wanted { <span class="badge">"Line color"</span> }
          if not recipe.advice.is_empty() { <small class="danger">{recipe.advice}</small> }
        }
        "difference" => if recipe.difference is some(apart) { "{percent(apart)}" }
        else => <ColorMenu wanted={recipe.wanted} can_merge={can_merge(recipe.wanted)} on.merge={@merging = recipe.wanted}/>
      }
    }
  </data_table.Table>
  if @table.page_count > 1 { <data_table.Footer table={@table}/> }
  if @merging is some(first) { <MergeDialog first={first} on.close={@merging = none}/> }
}

view Merged(into: Rgb) {
  live shades = studio.job.overrides.merged_into(into)

  if not @shades.is_empty() {
    <ul class="merged" aria-label="Merged into {hex(into)}">
      for shade in @shades {
        <li>
          <ColorCode color={shade}/>
          <button
            class="ghost icon"
            aria-label="Unmerge {hex(shade)}"
            data-tip="Unmerge"
            on.click={studio.change(job => job.overrides.unmerge(shade))}
          >
            <Icon name={icons.x}/>
          </button>
        </li>
      }
    </ul>
  }
}

view ColorMenu(wanted: Rgb, can_merge: Bool, on.merge) {
  <menus.Menu class="ghost icon" aria-label="Overrule {hex(wanted)}" data-tip="Overrule the plan">
    view label() { <Icon name={icons.ellipsis}/> }
    <menus.MenuItem
      disabled={not can_merge}
      on.click={on.merge()}
    >
      "Merge into another color…"
    </menus.MenuItem>
    if studio.job.overrides.line == wanted {
      <menus.MenuItem on.click={studio.change(job => job.overrides.unmark_line())}>"Stop using it as the line color"</menus.MenuItem>
    } else {
      <menus.MenuItem on.click={studio.change(job => job.overrides.mark_line(wanted))}>"Make it the line color"</menus.MenuItem>
    }
  </menus.Menu>
}
