// The grooming bench: how it's turned, and what the hand over it is doing.
import ../drawing/aim { Aim }
import ../drawing/camera { Camera, Point, Pose }
import ../drawing/figure { Figure }
import ../drawing/fur { Tuft }
import ../rules/lock { Millimeters, Ribbon }
import ../rules/touch { Tool }
import ./chosen
import ./hutch
import ./tools

// A tool works once in every so many pixels, so a stroke does the same however fast it's made.
const dab_spacing = 14.0

pub type Input = keys | pointer

type Gesture =
  | turning(from: Point, pose: Pose)
  // A finger's moves are kept until it's known to be grooming, and not beginning a pinch.
  | waiting(from: Point, moves: List<(Point, Point)>)
  | stroking(last_dab: Point)
  | gathering(from: Point, tufts: List<Tuft>)

pub var pose = Pose {}
pub var tool = Tool.comb
pub var trim_length: Millimeters = 15
pub var ribbon = Ribbon.red

// Where the tool is in the picture.
pub var hand: Point? = none
var gesture: Gesture? = none
var pressed_by = Input.pointer

// From when a second finger comes onto the table until the last has left it.
var is_crowded = false

pub live pig = chosen.pig
pub live figure = @pig.map(it => Frozen.of(Figure(it.genes, it.coat)))
pub live camera = Camera(@pose)
pub live is_present = @pig is some(it) and not it.is_away
pub live is_pressing = @gesture is not none
pub live is_turning = @gesture is some(:turning(_, from)) and from != @pose
pub live gathered: List<Tuft> = if @gesture is some(:gathering(_, tufts)) { tufts } else { [] }

// Whether the hand is using the tool, or would if it pressed now. Otherwise it turns the table.
pub live holds_tool = match @gesture {
  none => @hand is some(point) and is_on_pig(point)
  some(:turning(_, _)) => false
  else => true
}

fn aim_at(point: Point) -> Aim { Aim { camera: @camera, point, tool: @tool } }

fn is_on_pig(point: Point) -> Bool {
  @is_present and @figure is some(figure) and aim_at(point).is_on(figure)
}

pub fn set_pose(pose: Pose) {
  cancel()
  @pose = pose
}

pub fn pick_up(tool: Tool) {
  cancel()
  @tool = tool
}

pub fn set_trim_length(length: Millimeters) { @trim_length = length }

pub fn set_ribbon(ribbon: Ribbon) { @ribbon = ribbon }

// Until a gesture ends, only the input that began it can move the hand or lift it.
pub fn can_steer(input: Input) -> Bool { @gesture is none or @pressed_by == input }

pub fn count_fingers(count: Int) {
  if count != 1 { @is_crowded = count > 1 }
  if @is_crowded and @holds_tool { cancel() }
}

pub fn press(input: Input, point: Point, should_wait: Bool = false) {
  cancel()
  @pressed_by = input
  @hand = point
  if not is_on_pig(point) {
    @gesture = :turning(point, @pose)
    return
  }

  if @is_crowded { return }
  if should_wait {
    @gesture = :waiting(point, [])
    return
  }

  shown = @figure else return
  match @tool {
    :comb => @gesture = :stroking(point)
    :scissors => {
      @gesture = :stroking(point)
      work(() => tools.trim(shown, aim_at(point)))
    }
    :ribbon => if tools.gather(shown, aim_at(point)) is some(tufts) {
      @gesture = :gathering(point, tufts)
    }
    :fingers => {
      tools.untie(shown, aim_at(point))
      cancel()
    }
  }
}

pub fn move_to(input: Input, point: Point) {
  if not can_steer(input) { return }
  @hand = point
  match @gesture else return {
    :turning(from, pose) => @pose = pose.dragged(point - from)
    :stroking(last_dab) => stroke(last_dab, point)
    :waiting(_, _) | :gathering(_, _) => {}
  }
}

// The pointer has moved while it's down. `from` is where the hand was, unless the page has
// scrolled.
pub fn drag(from: Point, to: Point) {
  if not can_steer(:pointer) { return }
  if edit @gesture is some(:waiting(_, moves)) { moves.push((from, to)) }
  if @hand is some(hand) and (from - hand).length() > 0.01 { skip(hand, from) }
  move_to(:pointer, to)
}

// Leaves this stretch out of the gesture, since it was the picture that moved and not the hand.
fn skip(from: Point, to: Point) {
  @gesture = match @gesture else return {
    :turning(start, pose) => :turning(start + to - from, pose)
    :gathering(start, tufts) => :gathering(start + to - from, tufts)
    :stroking(_) => :stroking(to)
    :waiting(_, _) => return
  }
}

pub fn stop_waiting() {
  some(:waiting(start, moves)) = copy @gesture else return
  press(:pointer, start)
  for (from, to) in moves { drag(from, to) }
}

pub fn release(input: Input) {
  if not can_steer(input) { return }
  stop_waiting()
  if @gesture is some(:gathering(from, tufts)) and @hand is some(to) {
    pull = to - from
    work(() => tools.tie(tufts, if pull.length() >= dab_spacing { pull } else { none }))
  }

  cancel()
}

// Ends a gesture. What it has already done to the coat stays done, and a braid isn't tied.
pub fn cancel() {
  @gesture = none
  hutch.save_touches()
}

pub fn withdraw() {
  if @gesture is none { @hand = none }
}

fn stroke(from: Point, to: Point) {
  distance = (to - from).length()
  if distance < dab_spacing { return }
  step = (to - from) * (dab_spacing / distance)
  dabs = (distance / dab_spacing).to_int_clamped(1, 1000)
  @gesture = :stroking(from + step * F64(dabs))
  shown = @figure else return
  for count in 1..=dabs { dab(shown, aim_at(from + step * F64(count)), step) }
}

fn dab(figure: Figure, aim: Aim, step: Point) {
  work(() => if @tool == :comb { tools.comb(figure, aim, step) } else { tools.trim(figure, aim) })
}

// The animal may walk away from any use of a tool, and that ends the gesture.
fn work(use_tool: fn()) {
  if not @is_present { return }
  use_tool()
  if not @is_present { cancel() }
}
