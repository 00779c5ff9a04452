// The job that's being worked on, and its history.
import extra/undo
import ./rules/job { Job }
import ./rules/plan { Plan }
import ./samples

pub var job = samples.first_job()
pub live plan = Plan(@job)
pub live screens = @plan.screens()
pub live misses = @plan.misses()

var history = undo.History<Job>.new(max_steps: 100)
pub live can_undo = @history.can_undo()
pub live can_redo = @history.can_redo()

// Makes a change as one step of the history.
pub fn change(make_change: fn(edit Job)) {
  var changed = copy @job
  make_change(edit changed)
  if changed == @job { return }
  @history.record(replace(edit @job, changed))
}

pub fn undo_change() { @history.undo(edit @job) }

pub fn redo_change() { @history.redo(edit @job) }
