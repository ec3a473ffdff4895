// The browser's window: its size, its zoom, and whether the player has left it.
import browser
import ../stage { Stage }
import ./pointer

pub var layout = measure()

// Whether the page has been pinched larger.
pub var is_zoomed = false

fn measure() -> Stage {
  (width, height) = Window.size()
  Stage(width, height)
}

task follow_window_size {
  loop {
    await Window.wait_for(["resize"])
    @layout = measure()
    pointer.send_home()
  }
}

task follow_zoom {
  visible = window.visual_viewport else return
  loop {
    @is_zoomed = visible.scale > 1.001
    _ = await visible.next_resize()
  }
}

// The page never hears of a mouse button that comes up in another window.
task send_home_on_leaving {
  loop {
    await Window.wait_for(["blur"])
    pointer.send_home()
  }
}
