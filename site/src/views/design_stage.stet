// The first stage, where the design is painted or brought in.
import ../samples { Sample }
import ../studio
import ./painting { Palette, Surface, Tools }
import ./parts { Workbench }

pub view DesignStage() {
  <Workbench
    title="Paint your design"
    intro="Use any colors you like, and protect the paper that has to stay bare. The next stages work out how to print it."
  >
    view table() { <Surface/> }
    <div class="row">
      for sample in Sample.all {
        <button on.click={open_sample(sample)}>{sample.title}</button>
      }
    </div>
    <Tools/>
    <Palette/>
  </Workbench>
}

fn open_sample(sample: Sample) {
  studio.change(job => (job.design, job.paper) = (sample.design(), sample.paper))
}
