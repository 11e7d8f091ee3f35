// The piece of the garden that a drawing shows. Drawings that stand side by side share one, so that
// they're to the same scale.
import ./survey { Survey }
import ./trellis { Point, Trellis }

pub data Panel { title: Text, vine: Survey }

pub type View { left: F64, right: F64, bottom: F64, top: F64 }

// The smallest view that shows the trellis and all of every vine.
pub fn View.new(frame: Trellis, panels: [Panel]) -> View {
  var view = View {
    left: -frame.width / 2.0,
    right: frame.width / 2.0,
    bottom: 0.0,
    top: frame.height,
  }

  for panel in panels {
    for place in panel.vine.places {
      view.left = min(view.left, place.end.x)
      view.right = max(view.right, place.end.x)
      view.bottom = min(view.bottom, place.end.y)
      view.top = max(view.top, place.end.y)
    }
  }

  view
}

// Where a point falls in a drawing whose longer side is `size`, measured from its top left.
pub fn View.project(self, point: Point, size: F64) -> Point {
  // Dividing before subtracting keeps the largest vines from overflowing.
  reach = max(max(@right, -@left), max(@top, -@bottom))
  scale = size / max(@right / reach - @left / reach, @top / reach - @bottom / reach)
  Point {
    x: (point.x / reach - @left / reach) * scale,
    y: (@top / reach - point.y / reach) * scale,
  }
}

// The width and height of such a drawing.
pub fn View.extent(self, size: F64) -> Point { @project(Point { x: @right, y: @bottom }, size) }
