// A job as the browser keeps it, and as it's passed from one member to another.
import json { Json }
import ./color { Rgb }
import ./grid_text
import ./ink { Ink }
import ./job { Job, Settings, Shelf }

// The design is a text grid, which is far shorter than its cells would be in JSON.
pub data JobFile { design: Text, paper: Rgb, inks: Shelf, settings: Settings }
pub JobFile is Json { is_saved = true }

pub fn JobFile.of(job: Job) -> JobFile {
  JobFile {
    design: grid_text.write(job.design),
    paper: job.paper,
    inks: job.inks,
    settings: job.settings,
  }
}

// The inks are numbered afresh, since a file that was edited by hand may repeat an id.
pub fn JobFile.job(self) -> Job? {
  design = grid_text.read(@design) catch _ { return none }
  inks = List.filled_by(@inks.size, i => Ink { ..@inks[i], id: i + 1 })
  Job { design, paper: @paper, inks, settings: @settings }
}

// Returns none unless all of the job can be read.
pub fn decode(text: Str) -> JobFile? {
  file = try json.try_decode<JobFile>(text)
  if file.job() is none { none } else { file }
}

pub fn encode(job: Job) -> Text { json.encode(JobFile.of(job)) }
