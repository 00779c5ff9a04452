import test_tabs { becomes_true, css, open_tab }
import ./page_helpers { go_to, open_with, summaries }

with test_tabs

test "the job outlasts a reload, as it was after an Undo" {
  tab = open_with("teal gold")
  go_to(tab, "Overlap")
  tab.type("Border width", "3")
  go_to(tab, "Inks")
  tab.click("Remove Fern")
  tab.click("Undo")
  before = summaries(tab)
  tab.reload()
  expect summaries(tab) == before
  expect before[0] == "2 colors" and before[1] == "7 in stock" and before[4] == "6 mm"
}

test "two tabs share the job, and neither can undo the other's work" {
  first = open_with("teal gold")
  second = open_tab("/")
  go_to(second, "Inks")
  second.click("Remove Fern")
  expect becomes_true(5s, () => summaries(first)[..2] == ["2 colors", "6 in stock"])
  expect first.is_disabled("Undo")
}

test "a saved job that's damaged gives way to the sample, and is kept aside" {
  tab = open_with("teal gold")
  damaged = (tab.stored(:unsent, "job") else "").replace("#008080", "#00zz80")
  tab.store(:unsent, "job", damaged, is_heard: false)
  tab.reload()
  expect summaries(tab)[0] == "8 colors"
  go_to(tab, "Inks")
  tab.click("Remove Fern")
  expect tab.stored(:unsent, "job.unread") == damaged
}

test "a job that's saved to a file opens in another browser" {
  tab = open_with("teal gold")
  go_to(tab, "Inks")
  tab.click("Remove Fern")
  tab.click("Save job")
  other = open_tab("/", browser: "other")
  other.add_file("job.json", "application/json", tab.downloads()[0].body)
  other.drop_files(css(".surface"), ["job.json"])
  expect becomes_true(10s, () => summaries(other) == summaries(tab))
}

test "the largest job opens from a file, with all of its protected cells" {
  row = "#fcd42b! ".repeat(95) + "#1d2950"
  grid = List.filled(96, row).join("\n")
  tab = open_tab("/")
  tab.paste(css(".surface"), grid)
  tab.click("Save job")
  other = open_tab("/", browser: "other")
  other.add_file("job.json", "application/json", tab.downloads()[0].body)
  other.drop_files(css(".surface"), ["job.json"])
  expect becomes_true(10s, () => summaries(other)[0] == "1 color")
  other.reload()
  other.click("Paste a grid")
  other.click("Fill in my design")
  expect other.value(css("textarea")) == grid
}

test "an ink that has no name keeps its number after a reload" {
  tab = open_with("#8000ff #8000ff #00ff00")
  go_to(tab, "Inks")
  for _ in 0..2 { tab.click("Add an ink") }
  tab.click("Remove Fern")
  go_to(tab, "Print")
  expect tab.texts(css(".steps b")) == ["1. Ink 9", "2. Ink 8"]
  tab.reload()
  go_to(tab, "Print")
  expect tab.texts(css(".steps b")) == ["1. Ink 9", "2. Ink 8"]
}

test "a job that an older page kept in local storage still opens, until it's changed" {
  older = open_with("teal gold").stored(:unsent, "job")
  tab = test_tabs.open_blank_tab(browser: "other")
  tab.store(:local, "job", older)
  tab.visit("/")
  expect summaries(tab)[..2] == ["2 colors", "7 in stock"]
  go_to(tab, "Inks")
  tab.click("Remove Fern")
  tab.reload()
  expect summaries(tab)[..2] == ["2 colors", "6 in stock"]
}
