// A job as the browser keeps it, and as it's passed from one member to another.
import json { Json }
import ./color { Rgb }
import ./grid_text
import ./ink { Ink, can_make, has_distinct_ids }
import ./job { Job, Settings, Shelf }
import ./overrides { Overrides }

// The design is a text grid, which is far shorter than its cells would be in JSON.
pub data JobFile {
  design: Text,
  paper: Rgb,
  inks: Shelf,
  settings: Settings,
  overrides: Overrides = Overrides(),
}

pub JobFile is Json { is_saved = true }

pub fn JobFile.of(job: Job) -> JobFile {
  claim result.inks == job.inks and result.paper == job.paper and result.settings == job.settings
  claim identical(result.overrides, job.overrides)

  JobFile {
    design: grid_text.write(job.design),
    paper: job.paper,
    inks: job.inks,
    settings: job.settings,
    overrides: job.overrides,
  }
}

pub fn JobFile.job(self) -> Job? {
  claim if result is some(opened) { opened.paper == @paper and opened.settings == @settings }
  claim if result is some(opened) { identical(opened.overrides, @overrides) }

  // An ink with no name is known by its id, on stencils that may already have been printed.
  claim if result is some(opened) {
    has_distinct_ids(opened.inks) and if has_distinct_ids(@inks) { opened.inks == @inks }
  }

  design = grid_text.read(@design) catch _ { return none }

  // A file that was edited by hand may repeat an id, or leave it unclear which inks a pin means.
  if @overrides.pins.any((_, ids) => not (has_distinct_ids(@inks) and can_make(@inks, ids))) {
    return none
  }

  inks = if has_distinct_ids(@inks) { @inks } else { renumbered(@inks) }
  Job { design, paper: @paper, inks, settings: @settings, overrides: @overrides }
}

fn renumbered(inks: Shelf) -> Shelf { List.filled_by(inks.size, i => Ink { ..inks[i], id: i + 1 }) }

// Returns none unless all of the job can be read.
pub fn decode(text: Str) -> JobFile? {
  file = try json.try_decode<JobFile>(text)
  if file.job() is none { none } else { file }
}

pub fn encode(job: Job) -> Text { json.encode(JobFile.of(job)) }
