import ../drawing/camera { Pose }

table Angle | label: Str | pose: Pose {
  front     | "Front"    | Pose {}
  left      | "Left"     | Pose { turn: -90, tilt: 14 }
  top       | "Top"      | Pose { turn: 90, tilt: 90 }
  right     | "Right"    | Pose { turn: 90, tilt: 14 }
  back      | "Back"     | Pose { turn: 150, tilt: 30 }
}

pub view PoseButtons(pose: Pose, on.choose: Pose) {
  <div class="segmented poses" role="group" aria-label="View">
    for angle in Angle.all {
      <button aria-pressed={pose == angle.pose} on.click={on.choose(angle.pose)}>
        {angle.label}
      </button>
    }
  </div>
}
