// The hand over the grooming table, and one press of it from start to finish. keys.stet and
// pointers.stet call `press`, then `move` any number of times, and then `lift`.
//
// Every press finishes in `end`, which saves what it did. `lift` is the player's letting go, and
// ties a gathered braid first. Whatever cuts a press short goes straight to `end`: Escape, a new
// press, tool or view, a second finger, a visit, lost focus, or the animal's walking away.
import ../drawing/aim { Aim }
import ../drawing/camera { Point, Pose }
import ../drawing/fur { Tuft }
import ../rules/touch { Tool }
import ./bench
import ./hutch
import ./tools

// A tool works once in every so many pixels, so a stroke does the same however fast it's made.
const dab_spacing = 14.0

// A finger grooms once it's this many of the window's pixels from where it landed.
const least_drag = 10.0

// Two reckonings of one place in the picture can differ by this much, just from rounding.
const rounding_error = 0.01

// A pen counts as a mouse.
pub type Input = keys | mouse | finger

pub data Move {
  to: Point,
  // Where a pointer that's down set out from: the hand's place, unless the page has scrolled.
  from: Point? = none,
  // How many of the window's pixels that pointer now is from where it was pressed.
  strayed: F64 = 0.0,
}

// What a press is doing.
type Gesture =
  | turning(from: Point, pose: Pose)
  // A finger's moves are kept until it's known to be grooming, and not beginning a pinch.
  | waiting(from: Point, moves: List<Move>)
  | stroking(last_dab: Point)
  | gathering(from: Point, tufts: List<Tuft>)

pub var tool = Tool.comb

// Where the hand is in the picture, or none if it isn't showing.
pub var place: Point? = none
var gesture: Gesture? = none
var pressed_by = Input.mouse

// The fingers that are on the table. It's crowded from when a second lands until the last has left.
var fingers = Set<Int>()
var is_crowded = false

pub live is_pressing = @gesture is not none
pub live is_pressed_by_keys = @is_pressing and @pressed_by == :keys
pub live is_turning = @gesture is some(:turning(_, from)) and from != bench.pose
pub live gathered: List<Tuft> = if @gesture is some(:gathering(_, tufts)) { tufts } else { [] }

// Whether the hand is using the tool, or would if it pressed now. Otherwise it turns the table.
pub live holds_tool = match @gesture {
  none => @place is some(point) and is_on_pig(point)
  some(:turning(_, _)) => false
  else => true
}

pub fn press(input: Input, point: Point) {
  end()
  @pressed_by = input
  @place = point
  if input == :finger and not @is_crowded and is_on_pig(point) {
    @gesture = :waiting(point, [])
  } else {
    begin(point)
  }
}

pub fn move(input: Input, step: Move) {
  if not obeys(input) { return }
  leave_out_scrolling(step)
  @place = step.to
  match @gesture else return {
    :turning(from, pose) => bench.set_pose(pose.dragged(step.to - from))
    :stroking(last_dab) => stroke(last_dab, step.to)
    :waiting(_, _) | :gathering(_, _) => {}
  }

  if edit @gesture is some(:waiting(_, moves)) { moves.push(step) }
  if step.strayed >= least_drag { stop_waiting() }
}

pub fn lift(input: Input) {
  if not obeys(input) { return }
  stop_waiting()
  if @gesture is some(:gathering(from, tufts)) and @place is some(to) {
    pull = to - from
    work(() => tools.tie(tufts, if pull.length() >= dab_spacing { pull } else { none }))
  }

  end()
}

// What the press has already done to the coat stays done.
pub fn end() {
  @gesture = none
  hutch.save_touches()
}

// The hand stays in sight for as long as it's pressing.
pub fn hide() {
  if not @is_pressing { @place = none }
}

pub fn pick_up(tool: Tool) {
  end()
  @tool = tool
}

pub fn turn_table(pose: Pose) {
  end()
  bench.set_pose(pose)
}

pub fn add_finger(id: Int) {
  @fingers.add(id)
  if @fingers.size == 1 { return }
  @is_crowded = true
  if @holds_tool { end() }
}

pub fn remove_finger(id: Int) {
  @fingers.swap_remove(id)
  if @fingers.is_empty() { forget_fingers() }
}

pub fn forget_fingers() {
  @fingers = Set()
  @is_crowded = false
}

// Until a press ends, only the input that began it can move the hand or lift it.
fn obeys(input: Input) -> Bool { not @is_pressing or @pressed_by == input }

fn aim_at(point: Point) -> Aim { Aim { camera: bench.camera, point, tool: @tool } }

fn is_on_pig(point: Point) -> Bool {
  bench.is_present and bench.figure is some(figure) and aim_at(point).is_on(figure)
}

// Takes hold of the table, or sets the tool to work.
fn begin(point: Point) {
  if not is_on_pig(point) {
    @gesture = :turning(point, bench.pose)
    return
  }

  if @is_crowded { return }
  shown = bench.figure else return
  match @tool {
    :comb => @gesture = :stroking(point)
    :scissors => {
      @gesture = :stroking(point)
      work(() => tools.trim(shown, aim_at(point)))
    }
    :ribbon => if tools.gather(shown, aim_at(point)) is some(tufts) {
      @gesture = :gathering(point, tufts)
    }
    :fingers => {
      tools.untie(shown, aim_at(point))
      end()
    }
  }
}

// A finger that turns out to be grooming begins where it landed, and catches up with its moves.
fn stop_waiting() {
  some(:waiting(landed, moves)) = copy @gesture else return
  @gesture = none
  @place = landed
  begin(landed)
  for step in moves { move(:finger, step) }
}

// If the page has scrolled, it was the picture that moved and not the hand. The gesture goes on
// from the pointer's new place in the picture.
fn leave_out_scrolling(step: Move) {
  (was, now) = (@place else return, step.from else return)
  if (now - was).length() <= rounding_error { return }
  @gesture = match @gesture else return {
    :turning(from, pose) => :turning(from + now - was, pose)
    :gathering(from, tufts) => :gathering(from + now - was, tufts)
    :stroking(_) => :stroking(now)
    :waiting(_, _) => return
  }
}

fn stroke(from: Point, to: Point) {
  distance = (to - from).length()
  if distance < dab_spacing { return }
  step = (to - from) * (dab_spacing / distance)
  dabs = (distance / dab_spacing).to_int_clamped(1, 1000)
  @gesture = :stroking(from + step * F64(dabs))
  shown = bench.figure else return
  for count in 1..=dabs {
    aim = aim_at(from + step * F64(count))
    work(() => if @tool == :comb { tools.comb(shown, aim, step) } else { tools.trim(shown, aim) })
  }
}

// The animal may walk away from any use of a tool, and that ends the press.
fn work(use_tool: fn()) {
  if not bench.is_present { return }
  use_tool()
  if not bench.is_present { end() }
}
