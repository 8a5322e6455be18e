// The grooming bench: who is on it, how it's turned, and how the tools are set.
import ../drawing/camera { Camera, Pose }
import ../drawing/figure { Figure }
import ../rules/lock { Millimeters, Ribbon }
import ./chosen

pub var pose = Pose {}
pub var trim_length: Millimeters = 15
pub var ribbon = Ribbon.red

pub live pig = chosen.pig
pub live figure = @pig.map(it => Frozen.of(Figure(it.genes, it.coat)))
pub live camera = Camera(@pose)
pub live is_present = @pig is some(it) and not it.is_away

// A control calls `hand.turn_table` instead, which first ends any press.
pub fn set_pose(pose: Pose) { @pose = pose }

pub fn set_trim_length(length: Millimeters) { @trim_length = length }

pub fn set_ribbon(ribbon: Ribbon) { @ribbon = ribbon }
