// The canvas, and the loop that advances and paints the round.
import browser
import ../draw/layout { Layout }
import ../draw/scene { Scene }
import ./pointers
import ./session

// A stalled page loses time, so that at its usual speed the tractor can't leap past a wall unseen.
const longest_frame_seconds = 0.25

// When a browser's graphics are reset, it wipes every canvas, including those that a scene keeps.
var was_wiped = false

// Timing matters, so a pointer presses as it lands. It resumes only once it turns out to be a tap.
pub view Stage() {
  <canvas
    role="img"
    aria-label="The corn maze"
    on.pointerdown={if pointers.is_meant(event) { session.press() }}
    on.pointerup={if pointers.is_tap(event.id) { session.resume() }}
    on.mount={await animate(element)}
  ></canvas>
}

fn animate(canvas: HTMLCanvasElement) {
  pen = canvas.get_context("2d") else return
  canvas.on_contextrestored(_ => @was_wiped = true)
  var scene = fit(canvas)
  var last_frame = await Window.next_frame()
  loop {
    if @was_wiped or scene.layout != layout_of(canvas) { scene = fit(canvas) }
    if session.looked_at is some(still) {
      scene.draw_still(pen, still)
    } else {
      scene.draw(pen, session.round)
    }

    now = await Window.next_frame()
    session.advance(min((now - last_frame) / 1000.0, longest_frame_seconds))
    last_frame = now
  }
}

fn fit(canvas: HTMLCanvasElement) -> Scene {
  @was_wiped = false
  layout = layout_of(canvas)
  canvas.width = layout.width
  canvas.height = layout.height
  Scene(layout)
}

fn layout_of(canvas: HTMLCanvasElement) -> Layout {
  Layout {
    columns: session.round.field.columns,
    rows: session.round.field.rows,
    width: in_device_pixels(canvas.client_width),
    height: in_device_pixels(canvas.client_height),
  }
}

// A canvas that's squeezed to nothing couldn't be drawn on.
fn in_device_pixels(length: Int) -> F64 {
  (F64(max(length, 100)) * window.device_pixel_ratio).round()
}
