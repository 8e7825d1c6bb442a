// Small, crowded layouts to generate, for other modules' tests.
import ./layout { Layout }

pub type Small = Int where 0 <= it <= 6

// `touches` says which of the earlier scribbles this one should touch.
pub data Scribble { x: Small, y: Small, size: Small, is_pinned: Bool, touches: [Bool; 5] }
pub type Scribbles = List<Scribble> where it.size <= 6

fn Scribble.radius(self) -> F64 { 0.5 + F64(@size) / 2.0 }

pub fn Scribble.line(self, index: Int) -> Text {
  "circle c{index} {@x} {@y} {@radius()}{if @is_pinned { " pinned" } else { "" }}"
}

pub fn layout_text(scribbles: [Scribble]) -> Text {
  var text = ""
  for second, scribble in scribbles {
    text += scribble.line(second) + "\n"
    for first in 0..second {
      if scribble.touches[first] { text += "touch c{second} c{first}\n" }
    }
  }

  text
}

pub fn layout_of(scribbles: [Scribble]) -> Layout { layout.parse(layout_text(scribbles)) }
