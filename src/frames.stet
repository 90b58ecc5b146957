// Waiting for the screen to be drawn.
import extra/term_ui as ui

// Keys that arrive together are handled at one instant, and then a frame is drawn. So a timer this
// short fires after all of them, and after that frame.
const next_frame = 1ms

// Is true once, when the keys at hand have been handled and a frame has been drawn. The wait begins
// when the view first calls this with `name`, and the view has to keep calling it until then.
pub fn has_drawn(name: Str) -> Bool { ui.after(name, next_frame) }
