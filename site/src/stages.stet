// The stages, and which one is open. Any of them can be opened at any time.
import ./rules/design
import ./rules/measures
import ./studio
import ./trial

pub table Stage | title: Str {
  design        | "Design"
  inks          | "Inks"
  matching      | "Match"
  detail        | "Detail"
  overlap       | "Overlap"
  slip          | "Misalign"
  print         | "Print"
}

pub var current = Stage.design
pub live next = Stage.all.get(Int(@current) + 1).map(stage => stage)

pub fn open(stage: Stage) { @current = stage }

// How a stage has turned out, in a few words for its tab.
pub fn summary(shown: Stage) -> Text {
  match shown {
    :design => design.swatches(studio.job.design).size.with_noun("color", "colors")
    :inks => "{studio.job.inks.count(ink => ink.is_in_stock)} in stock"
    :matching => studio.troubles.summary()
    :detail => "{measures.cells_cleaned(studio.plan).with_noun("cell", "cells")} changed"
    :overlap => measures.length(studio.job.settings.overlap, studio.job.settings.cell_size)
    :slip if trial.slipped == 0 => "In line"
    :slip => "{trial.slipped} slipped"
    :print => studio.screen_count.with_noun("screen", "screens")
  }
}
