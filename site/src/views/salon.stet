import ../state/bench
import ./poses { PoseButtons }
import ./roster { Roster }
import ./stage { Stage }

pub view Salon() {
  <div class="workspace">
    <Roster/>
    if bench.pig is some(pig) {
      <section class="bench" aria-label="Grooming table">
        <Stage pig={pig}/>
        <PoseButtons pose={bench.pose} on.choose={bench.set_pose(value)}/>
      </section>
    }
  </div>
}
