// The clippings that are still in the air.
import ../drawing/clippings { Clipping }

pub var in_air: List<Clipping> = []

pub fn add(clipping: Clipping) { @in_air.push(clipping) }

task let_them_fall {
  run while not @in_air.is_empty()

  var last_frame = await Window.next_frame()
  loop {
    now = await Window.next_frame()
    for edit clipping in @in_air { clipping.seconds += (now - last_frame) / 1000.0 }
    @in_air.retain(clipping => not clipping.has_landed())
    last_frame = now
  }
}
