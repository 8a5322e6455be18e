// The pose that each view button should give. It's apart from the page's own table, so that a slip
// there makes the tests that aim by these miss.
import ./camera { Pose }

pub table Angle | label: Str | pose: Pose {
  front         | "Front"    | Pose { turn: 48, tilt: 20 }
  left          | "Left"     | Pose { turn: -90, tilt: 14 }
  top           | "Top"      | Pose { turn: 90, tilt: 90 }
  right         | "Right"    | Pose { turn: 90, tilt: 14 }
  back          | "Back"     | Pose { turn: 150, tilt: 30 }
}
