// The grooming bench: how it's turned, and what the hand over it is doing.
import ../drawing/camera { Camera, Point, Pose }
import ../drawing/figure { Figure }
import ./hutch

type Gesture = turning(from: Point, pose: Pose)

pub var pose = Pose {}
var gesture: Gesture? = none

pub live pig = hutch.chosen
pub live figure = @pig.map(it => Figure(it.genes, it.coat))
pub live camera = Camera(@pose)

pub fn set_pose(pose: Pose) { @pose = pose }

pub fn press(point: Point) { @gesture = :turning(point, @pose) }

pub fn move_to(point: Point) {
  match @gesture else return {
    :turning(from, pose) => @pose = pose.dragged(point - from)
  }
}

pub fn release() { @gesture = none }
