// Shows a calendar bar's text to the mouse, the keyboard and a finger.
//
// The mouse gets Stet's tooltip, by data-tip. That shows nothing for a tap, and hides when Tab
// scrolls, so a bar that's focused, tapped or clicked gets a floating panel instead. The pieces are
// all in this file and bar_tip.css.
//
// - TippedBar notes which bar is being read, and BarTip draws the panel beside that one.
// - While the panel is drawn, the stylesheet hides the tooltip, which would show the text twice.
// - So when the pointer moves over another bar, the panel has to go, or that bar's tooltip couldn't
//   be seen.
// - The panel may cover the next line's bars, so the stylesheet lets taps and slides through it.
import page
import viewport
import widgets/floating

// The text of the bar that's being read. No two bars have the same one.
var reading: Text? = none

pub view TippedBar(text: Str, children: view(), ...span) {
  <span
    class.being-read={@reading == text}
    role="img"
    tabindex="0"
    aria-label={text}
    data-tip={text}
    on.focus={@reading = text}
    // A bar that already has the focus gets no focus event from a tap.
    on.pointerup={@reading = text}
    on.blur={@reading = none}
    on.pointermove={if @reading != text { @reading = none }}
    ...
  >
    children()
  </span>
}

pub view BarTip() {
  if @reading is some(text) { <Panel key={text} text={text}/> }
}

// It's hidden while its bar is out of the window.
view Panel(text: Str) {
  var bar: page.Rect? = none
  live screen = page.Rect {
    x: 0.0,
    y: 0.0,
    width: F64(viewport.width),
    height: F64(viewport.height),
  }

  task follow_bar {
    await page.watch_rect(".being-read", place => { @bar = place })
  }

  task close_on_press {
    await Window.wait_for_press_outside(".being-read")
    @reading = none
  }

  task close_on_escape {
    await Window.wait_for_key("Escape")
    @reading = none
  }

  if @bar is some(place) and place.overlaps(@screen) {
    <floating.Panel
      id="bar-tip"
      anchor={:element(".being-read")}
      placement={floating.Placement { align: :center }}
    >
      <div role="tooltip">{text}</div>
    </floating.Panel>
  }
}
