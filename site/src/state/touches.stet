// The touches of the stroke that's being made. Saving at every move of a tool would be slow, so
// they wait here until `hutch.save_touches` takes them.
import ../rules/pig { Pig }
import ../rules/touch { Touch }

// The animal is a copy, as the touches have left it.
pub data Stroke { pig: Pig, touches: List<Touch> = [] }

var waiting: Stroke? = none

pub live are_waiting = @waiting is not none
pub live groomed: Pig? = @waiting?.pig

// Only a stroke's first touch starts from `pig`. The rest go on from what that made of it.
pub fn add(pig: Pig, touch: Touch) {
  if @waiting is none { @waiting = Stroke { pig } }
  if edit @waiting is some(stroke) {
    stroke.pig.groom(touch)
    stroke.touches.push(touch)
  }
}

pub fn take_all() -> Stroke? { @waiting.take() }
