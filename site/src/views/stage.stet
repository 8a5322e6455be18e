// The canvas on which an animal is groomed.
import browser
import ../drawing/aim
import ../drawing/area
import ../drawing/camera { Point }
import ../drawing/canvas
import ../drawing/features { Expression }
import ../drawing/scene { Scene }
import ../rules/pig { Pig }
import ../rules/styles
import ../state/bench
import ../state/hand
import ../state/keys
import ../state/pointers
import ./overlay { Overlay }
import ./poses { PoseButtons }
import ./toolbar { ToolIcon }
import ./words

const exit_milliseconds = 1400.0

// Give it the animal's id as a key, so that nothing carries over from one animal to the next.
pub view Stage(pig: Pig) {
  var surface: HTMLCanvasElement? = none
  var window_size = Window.size()
  var painted: Scene? = none
  var is_blinking = false

  // How far the animal has got with leaving, from 0 to 1.
  var exit = if pig.is_away { 1.0 } else { 0.0 }

  live expression: Expression = match words.mood_of(pig) {
    :purring | :settled => if @is_blinking { :blinking } else { :content }
    else => :cross
  }

  task follow_window {
    loop {
      await Window.wait_for(["resize"])
      @window_size = Window.size()
    }
  }

  task blink {
    loop {
      await sleep(Duration.from_ms(2500 + Random.below(4000)))
      @is_blinking = true
      await sleep(140ms)
      @is_blinking = false
    }
  }

  task come_and_go {
    restart on pig.is_away

    if not pig.is_away { @exit = 0.0 }
    if not pig.is_away or @exit == 1.0 { return }
    if Window.matches_media("(prefers-reduced-motion: reduce)") { @exit = 1.0 }
    start = await Window.next_frame()
    while @exit < 1.0 {
      @exit = min((await Window.next_frame() - start) / exit_milliseconds, 1.0)
    }
  }

  task paint {
    restart on @surface, @window_size, @expression, @exit, pig.coat, bench.pose, hand.is_turning

    target = @surface else return
    scene = Scene {
      figure: bench.figure else return,
      pose: bench.pose,
      expression: @expression,
      exit: @exit,
      is_turning: hand.is_turning,
    }

    if canvas.match_screen(target) { @painted = none }
    changed = @painted.map(before => scene.changes_since(before)) else area.everywhere
    canvas.repaint(target, pen => scene.paint(pen, changed), within: changed)
    @painted = scene
  }

  fn begin(element: HTMLCanvasElement) {
    @surface = element
    hand.forget_fingers()
    pointers.forget()
  }

  // A finger counts wherever it is on the table, even if it isn't on the canvas.
  <div
    class="stage"
    on.pointerenter={if event.touch { hand.add_finger(event.id) }}
    on.pointerleave={hand.remove_finger(event.id)}
  >
    <canvas
      id="stage"
      role="application"
      tabindex="0"
      aria-describedby="hint"
      aria-label="{pig.name} on the grooming table"
      class.holding={hand.holds_tool and not hand.is_pressed_by_keys}
      on.mount={begin(element)}
      on.pointerdown={pointers.went_down(event)}
      on.pointermove={pointers.moved(event)}
      on.pointerup={pointers.came_up(event)}
      on.pointercancel={pointers.was_canceled(event)}
      on.pointerleave={pointers.left_canvas(event)}
      on.keydown={if keys.press(event) { event.prevent_default() }}
      on.blur={pointers.forget()}
    ></canvas>
    <Overlay/>
    <div class="frame">
      if hand.place is some(place) { <Ring place={place}/> }
    </div>
    if not pig.is_away {
      <p class="hairstyle" id="hairstyle">
        {words.hairstyle(styles.styles_of(pig.genes, pig.coat))}
      </p>
      <p class="tip">"Drag beside {pig.name} to turn the table"</p>
    }
    <PoseButtons pose={bench.pose} on.choose={hand.turn_table(value)}/>
    if pig.is_away and @exit == 1.0 { <Gone pig={pig}/> }
  </div>
}

view Ring(place: Point) {
  <div
    class="ring"
    class.idle={not hand.holds_tool}
    class.pressing={hand.is_pressing}
    style.left="{100.0 * place.x / camera.width}%"
    style.top="{100.0 * place.y / camera.height}%"
    style.width="{200.0 * aim.reach_of(hand.tool) * bench.camera.scale / camera.width}%"
  >
    <ToolIcon tool={hand.tool}/>
  </div>
}

view Gone(pig: Pig) {
  memory = pig.memories.last() else return

  <div class="gone" role="alert">
    <h3>"{pig.name} has had enough"</h3>
    <p>
      "That pulled too hard. {pig.name} is hiding until after the next visit, and will remember {words.noun_for(memory.tool)}."
    </p>
  </div>
}
