// Helpers for the page's tests.
import test_tabs { BrowserTab, css, open_tab }
import ./rules/geometry { Capsule }
import ./rules/vector { Vector, point }

// Opens the page with a day ready to ride. Ten frames a second are enough, and keep tests quick.
pub fn ready_for(button: Str) -> BrowserTab {
  tab = open_tab("/")
  tab.set_frame_rate(10)
  tab.click(button)
  tab
}

fn numbers_in(text: Str?) -> List<F64> {
  words = (text else panic("an attribute is missing")).replace("(", " ").replace(")", " ")
  words.split(' ').list().filter_map(word => word.to_float())
}

// Where the hinge is drawn.
pub fn hinge(tab: BrowserTab) -> Vector {
  numbers = numbers_in(tab.attribute(css(".latch.frame"), "transform"))
  point(numbers[0], numbers[1])
}

// The outline of a part, as it's drawn.
pub fn drawn_part(tab: BrowserTab, index: Int) -> Capsule {
  target = css(".bicycle > :nth-child({index + 1} of .part)")
  ends = numbers_in(tab.attribute(target, "d"))
  width = numbers_in(tab.attribute(target, "stroke-width"))[0]
  Capsule { from: point(ends[0], ends[1]), to: point(ends[2], ends[3]), radius: width / 2.0 }
}
