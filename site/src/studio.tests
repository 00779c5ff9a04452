import test_tabs { BrowserTab, becomes_true, css, open_tab }
import ./page_helpers {
  go_to, merge, open_match_with, open_print_with, open_with, overrule, path_of, pin, sheet_labels,
  summaries,
}

with test_tabs

test "the job outlasts a reload, as it was after an Undo" {
  tab = open_with("teal gold")
  go_to(tab, "Overlap")
  tab.type("Border width", "3")
  go_to(tab, "Inks")
  tab.click("Remove Fern")
  tab.click("Undo")
  before = summaries(tab)
  tab.reload()
  expect summaries(tab) == before
  expect before[0] == "2 colors" and before[1] == "7 in stock" and before[4] == "6 mm"
}

test "two tabs share the job, and neither can undo the other's work" {
  first = open_with("teal gold")
  second = open_tab("/")
  go_to(second, "Inks")
  second.click("Remove Fern")
  expect becomes_true(5s, () => summaries(first)[..2] == ["2 colors", "6 in stock"])
  expect first.is_disabled("Undo")
}

test "a saved job that's damaged gives way to the sample, and is kept aside" {
  tab = open_with("teal gold")
  damaged = (tab.stored(:unsent, "job") else "").replace("#008080", "#00zz80")
  tab.store(:unsent, "job", damaged, is_heard: false)
  tab.reload()
  expect summaries(tab)[0] == "8 colors"
  go_to(tab, "Inks")
  tab.click("Remove Fern")
  expect tab.stored(:unsent, "job.unread") == damaged
}

// Design has to be open.
fn drop_job(tab: BrowserTab, file: [u8]) {
  tab.add_file("job.json", "application/json", file)
  tab.drop_files(css(".surface"), ["job.json"])
}

// Saves the job, opens its file in another browser, and waits for every stage to agree there.
fn open_elsewhere(tab: BrowserTab) -> BrowserTab {
  tab.click("Save job")
  other = open_tab("/", browser: "other")
  drop_job(other, tab.downloads()[0].body)
  expect becomes_true(10s, () => summaries(other) == summaries(tab))
  other
}

// Gives the page a job that an older page saved, in a file or in the browser.
fn bring_older_job(tab: BrowserTab, saved: Str, place: Str) {
  if place == "file" {
    go_to(tab, "Design")
    drop_job(tab, saved)
  } else {
    tab.store(:unsent, "job", saved, is_heard: false)
    tab.reload()
  }
}

// `way` is an item of the New menu, or else a grid to paste.
fn replace_design(tab: BrowserTab, way: Str) {
  go_to(tab, "Design")
  if way.starts_with("#") {
    tab.paste(css(".surface"), way)
  } else {
    tab.click("New")
    tab.click(way)
  }
}

test "a job that's saved to a file opens in another browser" {
  tab = open_with("teal gold")
  go_to(tab, "Inks")
  tab.click("Remove Fern")
  expect summaries(open_elsewhere(tab))[..2] == ["2 colors", "6 in stock"]
}

test "the largest job opens from a file, with all of its protected cells" {
  row = "#fcd42b! ".repeat(95) + "#1d2950"
  grid = List.filled(96, row).join("\n")
  tab = open_tab("/")
  tab.paste(css(".surface"), grid)
  other = open_elsewhere(tab)
  expect summaries(other)[0] == "1 color"
  other.reload()
  other.click("Paste a grid")
  other.click("Fill in my design")
  expect other.value(css("textarea")) == grid
}

test "an ink that has no name keeps its number after a reload" {
  tab = open_with("#8000ff #8000ff #00ff00")
  go_to(tab, "Inks")
  for _ in 0..2 { tab.click("Add an ink") }
  tab.click("Remove Fern")
  go_to(tab, "Print")
  expect tab.texts(css(".steps b")) == ["1. Ink 9", "2. Ink 8"]
  tab.reload()
  go_to(tab, "Print")
  expect tab.texts(css(".steps b")) == ["1. Ink 9", "2. Ink 8"]
}

test "a job that an older page kept in local storage still opens, until it's changed" {
  older = open_with("teal gold").stored(:unsent, "job")
  tab = test_tabs.open_blank_tab(browser: "other")
  tab.store(:local, "job", older)
  tab.visit("/")
  expect summaries(tab)[..2] == ["2 colors", "7 in stock"]
  go_to(tab, "Inks")
  tab.click("Remove Fern")
  tab.reload()
  expect summaries(tab)[..2] == ["2 colors", "6 in stock"]
}

// Opens Match with a merge, a line color, and a pin that's set aside.
fn open_overruled() -> BrowserTab {
  tab = open_match_with("yyygyyrrynyy ".repeat(4))
  tab.click(css(".ladder button:nth-child(3)"))
  merge(tab, "#898fa3", "#1d2950")
  overrule(tab, "#1d2950", "Make it the line color")
  pin(tab, "#d32a2f", "Chalk + Sunflower + Sky + Rose")
  tab
}

fn overrides_in(tab: BrowserTab) -> List<Text> {
  go_to(tab, "Match")
  tab.texts(css(".set-aside, .merged code, .badge"))
}

const all_three: List<Text> = [
  "The pin of #d32a2f to Chalk + Sunflower + Sky + Rose is set aside, since it would take the pinned inks past the limit of 3.",
  "Line color",
  "#898fa3",
  "Pin set aside",
]

// Each sheet's label and shapes.
fn sheets_in(tab: BrowserTab) -> List<(Text, Text)> {
  go_to(tab, "Print")
  labels = sheet_labels(tab)
  List.filled_by(labels.size, i => (labels[i], path_of(tab, i + 1, "shapes")))
}

test "merges, the line color and pins outlast a reload, and are in a saved job" {
  set_time_limit(120s)

  tab = open_overruled()
  sheets = sheets_in(tab)
  expect sheets.size == 3
  tab.reload()
  expect overrides_in(tab).sorted() == all_three.sorted() and sheets_in(tab) == sheets

  other = open_elsewhere(tab)
  expect overrides_in(other).sorted() == all_three.sorted() and sheets_in(other) == sheets
}

test "replacing the design clears them, and one Undo brings them all back" {
  set_time_limit(120s)

  tab = open_overruled()
  for way in ["#898fa3 #1d2950 #d32a2f", "Blank paper", "Pears"] {
    replace_design(tab, way)
    expect overrides_in(tab) == []
    tab.click("Undo")
    expect overrides_in(tab).sorted() == all_three.sorted() and summaries(tab)[0] == "4 colors"
  }
}

// The page wrote this before a job could have overrides.
const older_job = `{"design":"#fcd42b #898fa3 #1d2950!\n#fcd42b #898fa3 #1d2950","paper":16578798,"inks":[{"id":1,"name":"Chalk","color":16777215,"opacity":90,"is_in_stock":true},{"id":2,"name":"Sunflower","color":16767278,"opacity":15,"is_in_stock":true},{"id":3,"name":"Sky","color":5422056,"opacity":10,"is_in_stock":true},{"id":4,"name":"Rose","color":16741782,"opacity":10,"is_in_stock":true},{"id":5,"name":"Fern","color":3120731,"opacity":50,"is_in_stock":true},{"id":6,"name":"Scarlet","color":13904432,"opacity":70,"is_in_stock":true},{"id":7,"name":"Midnight","color":1911121,"opacity":90,"is_in_stock":true}],"settings":{"screen_limit":4,"tolerance":60,"finest":1,"overlap":1,"cell_size":2}}`

test "an older job opens with no overrides, and has the stencils that it had" {
  set_time_limit(120s)

  tab = open_overruled()
  bring_older_job(tab, older_job, each("file", "browser"))
  expect becomes_true(10s, () => summaries(tab)[0] == "3 colors")
  expect overrides_in(tab) == []
  expect sheets_in(tab) == [
    ("Paper mask (not a screen)", "M56 14H58V16H56Z"),
    ("Screen 1 of 3: Sunflower", "M52 14H54.5V18H52Z"),
    ("Screen 2 of 3: Sky", "M54 14H56V16H54ZM54 16H56.5V18H54Z"),
    ("Screen 3 of 3: Midnight", "M56 16H58V18H56Z"),
  ]
}

// Opens Print with yellow beside navy in cells of 2 mm, and switches the varnish on.
fn open_varnished() -> BrowserTab {
  tab = open_print_with("yynn....")
  tab.click("Varnish")
  tab
}

const varnished_sheets: List<(Text, Text)> = [
  ("Screen 1 of 3: Sunflower", "M47 14H51.5V22H47Z"),
  ("Screen 2 of 3: Midnight", "M51 14H55V22H51Z"),
  ("Screen 3 of 3: Varnish", "M47 14H57V22H47Z"),
]

const unvarnished_sheets: List<(Text, Text)> = [
  ("Screen 1 of 2: Sunflower", "M47 14H51.5V22H47Z"),
  ("Screen 2 of 2: Midnight", "M51 14H55V22H51Z"),
]

test "each switch of the varnish is one step of Undo" {
  set_time_limit(120s)

  tab = open_varnished()
  tab.click("Undo")
  expect not tab.is_checked("Varnish") and sheets_in(tab) == unvarnished_sheets
  tab.click("Redo")
  expect tab.is_checked("Varnish") and sheets_in(tab) == varnished_sheets

  for _ in 0..2 { tab.click("Varnish") }
  tab.click("Undo")
  expect not tab.is_checked("Varnish")
}

test "the varnish outlasts a reload, and is in a saved job" {
  set_time_limit(120s)

  tab = open_varnished()
  tab.reload()
  expect sheets_in(tab) == varnished_sheets and tab.is_checked("Varnish")

  other = open_elsewhere(tab)
  expect sheets_in(other) == varnished_sheets and other.is_checked("Varnish")
}

test "replacing the design leaves the varnish on" {
  set_time_limit(120s)

  tab = open_varnished()
  for (way, screens) in [("#fcd42b #fcd42b", 2), ("Blank paper", 0), ("Pears", 4)] {
    replace_design(tab, way)
    go_to(tab, "Print")
    expect tab.is_checked("Varnish") and summaries(tab)[6] == "{screens} screens"
  }
}

// The page wrote this before it had varnish.
const job_before_varnish = `{"design":"#fcd42b #fcd42b #1d2950 #1d2950 . . . .\n#fcd42b #fcd42b #1d2950 #1d2950 . . . .\n#fcd42b #fcd42b #1d2950 #1d2950 . . . .\n#fcd42b #fcd42b #1d2950 #1d2950 . . . .","paper":16578798,"inks":[{"id":1,"name":"Chalk","color":16777215,"opacity":90,"is_in_stock":true},{"id":2,"name":"Sunflower","color":16767278,"opacity":15,"is_in_stock":true},{"id":3,"name":"Sky","color":5422056,"opacity":10,"is_in_stock":true},{"id":4,"name":"Rose","color":16741782,"opacity":10,"is_in_stock":true},{"id":5,"name":"Fern","color":3120731,"opacity":50,"is_in_stock":true},{"id":6,"name":"Scarlet","color":13904432,"opacity":70,"is_in_stock":true},{"id":7,"name":"Midnight","color":1911121,"opacity":90,"is_in_stock":true}],"settings":{"screen_limit":4,"tolerance":60,"finest":2,"overlap":1,"cell_size":2},"overrides":{"merges":[],"pins":[]}}`

test "an older job opens with the varnish off, though it was on, and has the sheets that it had" {
  set_time_limit(120s)

  tab = open_varnished()
  bring_older_job(tab, job_before_varnish, each("file", "browser"))
  expect becomes_true(10s, () => summaries(tab)[6] == "2 screens")
  expect sheets_in(tab) == unvarnished_sheets and not tab.is_checked("Varnish")
}
