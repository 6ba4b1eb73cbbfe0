import browser

// These two follow app.css.
const sidebar_appears_at = 1000
const sidebar_with_gaps = 356

var window_width = Window.size().0

task follow_window {
  loop {
    await Window.wait_for(["resize"])
    @window_width = Window.size().0
  }
}

live room = @window_width - if @window_width >= sidebar_appears_at { sidebar_with_gaps } else { 0 }

// On a small screen the pictures are drawn narrower, since shrinking would make their text tiny.
pub live picture_width = F64(@room.clamp(400, 1080))

// There's no pointing by touch.
pub var is_touch = Window.matches_media("(pointer: coarse)")

var has_print_begun = false
var has_print_styles = false

// Some browsers only say that they're printing in one of these two ways.
pub live is_printing = @has_print_begun or @has_print_styles

// A browser may never say that a print is over, so any use of the page ends it too.
task follow_prints {
  loop {
    await Window.wait_for(["beforeprint"])
    @has_print_begun = true
    await Window.wait_for(["afterprint", "pointermove", "pointerdown", "keydown"])
    @has_print_begun = false
  }
}

task follow_print_styles {
  window.match_media("print").on_change(event => @has_print_styles = event.matches)
  await until false
}
