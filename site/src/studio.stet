// The job that's being worked on, and its history. It's saved in the browser after every change.
import storage
import extra/undo
import ./rules/job { Job }
import ./rules/job_file { JobFile }
import ./rules/plan { Plan }
import ./rules/troubles { Troubles }
import ./samples

// An older page kept the job here. That's only read, and stands until the first change.
live saved_by_older_page =
  storage.slot("job", JobFile.of(samples.first_job()), from_text: job_file.decode)

// A browser that's killed can lose a minute of local storage, but not of this area.
live saved = storage.slot(
  "job",
  @saved_by_older_page.value,
  from_text: job_file.decode,
  area: :unsent,
  on.outside_change: take_saved_job(),
)

pub var job = saved_job()
pub live plan = Plan(@job)
pub live screens = @plan.screens()
pub live screen_count = @plan.screen_count()
pub live troubles = Troubles.of(@plan)

var history = undo.History<Job>.new(max_steps: 100)
pub live can_undo = @history.can_undo()
pub live can_redo = @history.can_redo()

// The control that made the latest change, if it's one that sends a run of them.
var adjusting: Text? = none

// Makes a change as one step of the history.
pub fn change(make_change: fn(edit Job)) { commit(none, make_change) }

// Makes a change that comes from a slider or from typing. A run of them is one step.
pub fn adjust(control: Str, make_change: fn(edit Job)) { commit(Text(control), make_change) }

fn commit(control: Text?, make_change: fn(edit Job)) {
  var changed = copy @job
  make_change(edit changed)
  if changed == @job { return }
  before = replace(edit @job, changed)
  if control is none or control != @adjusting { @history.record(before) }
  @adjusting = control
  save()
}

pub fn undo_change() {
  @adjusting = none
  if @history.undo(edit @job) { save() }
}

pub fn redo_change() {
  @adjusting = none
  if @history.redo(edit @job) { save() }
}

fn save() { @saved.set(JobFile.of(@job)) }

fn saved_job() -> Job {
  @saved.value.job() else panic("the slot only holds a job that can be read")
}

// Another tab has changed the job. Undoing past that would erase its work.
fn take_saved_job() {
  (@job, @adjusting) = (saved_job(), none)
  @history.clear()
}
