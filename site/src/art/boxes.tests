// Measures what the browser has drawn.
import test_tabs { BoundingBox, BrowserTab, css }

pub data Edges { left: F64, right: F64, top: F64, bottom: F64 }

pub fn Edges.width(self) -> F64 { @right - @left }

pub fn Edges.height(self) -> F64 { @bottom - @top }

pub fn Edges.spans(self, other: Edges) -> Bool { @left <= other.left and other.right <= @right }

pub fn Edges.contains(self, other: Edges) -> Bool {
  @spans(other) and @top <= other.top and other.bottom <= @bottom
}

pub fn Edges.is_clear_of(self, other: Edges) -> Bool {
  @right <= other.left or other.right <= @left or @bottom <= other.top or other.bottom <= @top
}

fn edges_of(box: BoundingBox) -> Edges {
  Edges { left: box.x, right: box.x + box.width, top: box.y, bottom: box.y + box.height }
}

pub const shape = ":is(path, rect, circle, ellipse, line, polygon, polyline, text):not(.shadow)"

pub fn measure_each(tab: BrowserTab, selector: Str) -> List<Edges> {
  tab.bounding_boxes(css(selector)).map(box => edges_of(box))
}

// The smallest box around all that matches.
pub fn measure(tab: BrowserTab, selector: Str) -> Edges {
  parts = measure_each(tab, selector)
  var whole = parts[0]
  for part in parts {
    whole = Edges {
      left: min(whole.left, part.left),
      right: max(whole.right, part.right),
      top: min(whole.top, part.top),
      bottom: max(whole.bottom, part.bottom),
    }
  }

  whole
}
