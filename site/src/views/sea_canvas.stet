// The canvas, and the loop that keeps it moving.
import browser
import ../art/picture
import ../present
import ../session/clock
import ../session/pointer
import ../session/viewport

pub view SeaCanvas() {
  <canvas
    id="sea"
    tabindex="-1"
    role="img"
    aria-label="A paper diver in a paper sea, with her breath as a flock of birds"
    class.herding={present.now.is_herding()}
    class.zoomed={viewport.is_zoomed}
    on.pointermove={pointer.move(event)}
    on.pointerdown={pointer.press(event)}
    on.pointerup={pointer.let_go(event)}
    on.pointercancel={pointer.send_home()}
    on.mount={await animate(element)}
  ></canvas>
}

fn animate(canvas: HTMLCanvasElement) {
  pen = canvas.get_context("2d") else return
  var last_frame = await Window.next_frame()
  loop {
    sharpness = fit(canvas)
    picture.draw(pen, present.now, viewport.layout, sharpness)
    frame = await Window.next_frame()
    clock.advance(frame - last_frame)
    last_frame = frame
  }
}

// Gives the canvas as many pixels as the screen has, up to two across each of the page's.
fn fit(canvas: HTMLCanvasElement) -> F64 {
  sharpness = min(window.device_pixel_ratio, 2.0)
  stage = viewport.layout
  width = (stage.width * stage.scale * sharpness).round().to_int_clamped()
  height = (stage.height * stage.scale * sharpness).round().to_int_clamped()
  if canvas.width != width { canvas.width = width }
  if canvas.height != height { canvas.height = height }
  sharpness
}
