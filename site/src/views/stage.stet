// The canvas on which an animal is groomed.
import browser
import ../drawing/camera { Point }
import ../drawing/canvas
import ../drawing/turntable
import ../rules/pig { Pig }
import ../state/bench

pub view Stage(pig: Pig) {
  var surface: HTMLCanvasElement? = none
  var window_size = Window.size()

  // The pointer that's down. Any other finger is ignored until it's lifted.
  var pointer_id: Int? = none

  task follow_window {
    loop {
      await Window.wait_for(["resize"])
      @window_size = Window.size()
    }
  }

  task paint {
    restart on @surface, @window_size, pig.coat, bench.pose

    _ = await Window.next_frame()
    pen = canvas.fresh_pen(@surface else return) else return
    turntable.paint(pen, bench.camera)
    turntable.paint_shadow(pen, bench.camera)
    if bench.figure is some(figure) { figure.paint(pen, bench.camera) }
  }

  fn press(event: PointerEvent) {
    if @pointer_id is not none or event.button != 0 { return }
    @pointer_id = event.id
    bench.press(point_of(event))
  }

  fn lift(event: PointerEvent) {
    if @pointer_id != event.id { return }
    @pointer_id = none
    bench.release()
  }

  <div class="stage">
    <div class="frame">
      <canvas
        id="stage"
        role="img"
        aria-label="{pig.name} on the grooming table"
        on.mount={@surface = element}
        on.pointerdown={press(event)}
        on.pointermove={
          if (@pointer_id else event.id) == event.id { bench.move_to(point_of(event)) }
        }
        on.pointerup={lift(event)}
        on.pointercancel={lift(event)}
      ></canvas>
    </div>
  </div>
}

fn point_of(event: PointerEvent) -> Point {
  Point { x: event.x, y: event.y } * (camera.width / max(event.width, 1.0))
}
