// The grooming bench: how it's turned, and what the hand over it is doing.
import ../drawing/aim { Aim }
import ../drawing/camera { Camera, Point, Pose }
import ../drawing/figure { Figure }
import ../rules/touch { Tool, Touch }
import ./hutch

// A tool works once in every so many pixels, so a stroke does the same however fast it's made.
const dab_spacing = 14.0

type Gesture = turning(from: Point, pose: Pose) | stroking(last_dab: Point)

pub var pose = Pose {}
pub var tool = Tool.comb

// Where the tool is in the picture.
pub var hand: Point? = none
var gesture: Gesture? = none

pub live pig = hutch.chosen
pub live figure = @pig.map(it => Frozen.of(Figure(it.genes, it.coat)))
pub live camera = Camera(@pose)
pub live is_present = @pig is some(it) and not it.is_away
pub live is_pressing = @gesture is not none
pub live is_turning = @gesture is some(:turning(_, from)) and from != @pose

// Whether the hand is using the tool, or would if it pressed now. Otherwise it turns the table.
pub live holds_tool = match @gesture {
  none => @hand is some(point) and is_on_pig(point)
  some(:turning(_, _)) => false
  else => true
}

fn aim_at(point: Point) -> Aim { Aim { camera: @camera, point } }

fn is_on_pig(point: Point) -> Bool {
  @is_present and @figure is some(figure) and aim_at(point).is_on(figure)
}

pub fn set_pose(pose: Pose) {
  cancel()
  @pose = pose
}

pub fn press(point: Point) {
  @hand = point
  @gesture = if is_on_pig(point) { :stroking(point) } else { :turning(point, @pose) }
}

pub fn move_to(point: Point) {
  @hand = point
  match @gesture else return {
    :turning(from, pose) => @pose = pose.dragged(point - from)
    :stroking(last_dab) => stroke(last_dab, point)
  }
}

pub fn release() { cancel() }

// Ends a gesture. What it has already done to the coat stays done.
pub fn cancel() {
  @gesture = none
  hutch.save_touches()
}

pub fn withdraw() {
  if @gesture is none { @hand = none }
}

fn stroke(from: Point, to: Point) {
  distance = (to - from).length()
  if distance < dab_spacing { return }
  step = (to - from) * (dab_spacing / distance)
  dabs = (distance / dab_spacing).to_int_clamped(1, 1000)
  @gesture = :stroking(from + step * F64(dabs))
  shown = @figure else return
  for count in 1..=dabs { dab(shown, aim_at(from + step * F64(count)), step) }
}

fn dab(figure: Figure, aim: Aim, step: Point) { apply(:comb(aim.comb_headings(figure, step))) }

fn apply(touch: Touch) {
  if not @is_present { return }
  hutch.groom(touch)
  if not @is_present { cancel() }
}
