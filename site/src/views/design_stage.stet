// The first stage, where the design is painted or brought in.
import ../pictures
import ../samples { Sample }
import ../studio
import ./canvas { Canvas }
import ./parts { Print, Workbench }

pub view DesignStage() {
  live picture = pictures.of_design(studio.job.design, studio.job.paper)

  <Workbench
    title="Paint your design"
    intro="Use any colors you like. The next stages work out how to print them."
  >
    view table() {
      <Print picture={@picture} caption="Hatched cells are protected, and stay bare paper.">
        <Canvas picture={@picture} label="Your design"/>
      </Print>
    }
    <div class="row">
      for sample in Sample.all {
        <button on.click={open_sample(sample)}>{sample.title}</button>
      }
    </div>
  </Workbench>
}

fn open_sample(sample: Sample) {
  studio.change(job => (job.design, job.paper) = (sample.design(), sample.paper))
}
