// The rays that someone would like to see on the card.
import math { tau }
import ../physics/color { Color, nearest_color }
import ../physics/film { Film }
import ../physics/geometry { Cell, Point, cell_count, middle_of }

// A stroke is kept as points this many cells apart.
pub const spacing = 5.0

// Paint that's nearer the spindle than this can hardly be made to run.
pub const nearest = 24.0

// Planning takes longer with every point, so a sketch has a limit.
const most_points = 9000

// The score ignores a pass's paint in a cell where it left fewer units than this.
const thinnest = 5

pub data Stroke { color: Color, points: List<Point> }

// Draws on toward `to`. A hand that jumps leaves the same points as one that glides.
pub fn Stroke.extend_to(edit self, to: Point) {
  var last = @points.last() else return
  while last.distance_to(to) >= spacing and @points.size < most_points {
    last = last.toward(to, spacing / last.distance_to(to))
    @points.push(last)
  }
}

// The stroke and its copies, spaced evenly round the card.
pub fn Stroke.repeated(self, times: Size) -> List<Stroke> {
  List.filled_by(times, index => {
    angle = tau * F64(index) / F64(times)
    Stroke { color: @color, points: @points.map(point => point.turned(angle)) }
  })
}

// The stretches of the stroke that paint can reach. They're long enough to have a direction.
fn Stroke.paintable_parts(self) -> List<Stroke> {
  var parts = List<Stroke>(), points = List<Point>()
  for point in @points {
    if point.is_on_card() and point.length() >= nearest {
      points.push(point)
    } else {
      parts.push(Stroke { color: @color, points: replace(edit points, []) })
    }
  }

  parts.push(Stroke { color: @color, points })
  parts.filter(part => part.points.size >= 3)
}

pub type Refusal = too_short | full

pub type Sketch {
  pub readonly rays: List<Stroke> = [],

  // Where each stroke's rays begin and end among them.
  spans: List<(Size, Size)> = [],
}

pub fn Sketch.new() -> Sketch { Sketch {} }

pub fn Sketch.add(edit self, stroke: Stroke, times: Size) {
  claim succeeds or identical(self, old self)

  added = stroke.paintable_parts().flat_map(part => part.repeated(times))
  if added.is_empty() { fail Refusal.too_short }
  if point_count(@rays) + point_count(added) > most_points { fail Refusal.full }
  @spans.push((@rays.size, @rays.size + added.size))
  @rays.extend(added)
}

// The rays of each stroke, with all its parts and copies, in the order that they were drawn.
pub fn Sketch.rays_by_stroke(self) -> List<[Stroke]> {
  @spans.map(((first, end)) => @rays[first..end])
}

fn point_count(rays: [Stroke]) -> Int { rays.sum(ray => ray.points.size) }

// README.md's rule for a point that counts, with its figures.
spec fn has_own_color_near(layers: [Film], point: Point, color: Color) -> Bool {
  any cell in 0..cell_count {
    middle_of(cell).distance_to(point) <= 8.0 and any pass in 0..layers.size {
      layers[pass].wet[cell] >= 5
        and nearest_color(layers[pass].wet_tint[cell]) == color
        and every later in pass + 1..layers.size { layers[later].wet[cell] < 5 }
    }
  }
}

// The share of the sketch that has paint of its own color within 8 cells, as a percent. `layers`
// has the film as each pass left it, whose wet paint is that pass's own.
pub fn Sketch.percent_painted(self, layers: [Film]) -> Int {
  // Paint earns nothing if it's of another color, was covered by a later pass, or was already dry.
  claim result * point_count(@rays)
    <= 100 * @rays.sum(ray => {
      ray.points.count(point => has_own_color_near(layers, point, ray.color))
    })

  painted = @rays.sum(ray => ray.points.count(point => is_painted_near(layers, point, ray.color)))
  painted * 100 / max(point_count(@rays), 1)
}

fn is_painted_near(layers: [Film], point: Point, color: Color) -> Bool {
  claim if result { has_own_color_near(layers, point, color) }

  point.cells_within(8.0).any(cell => color_on_top(layers, cell) == color)
}

fn color_on_top(layers: [Film], cell: Cell) -> Color? {
  top = try layers.find_last_where(layer => layer.wet[cell] >= thinnest)
  nearest_color(layers[top].wet_tint[cell])
}

// The share of the painted cells that are more than 16 cells from every point, as a percent.
pub fn Sketch.percent_astray(self, layers: [Film]) -> Int {
  thickest = List.filled_by(cell_count, cell => most_left_in(layers, cell))
  var far = copy thickest
  for ray in @rays {
    for point in ray.points {
      for cell in point.cells_within(16.0) { far[cell] = 0 }
    }
  }

  painted_cells(far) * 100 / max(painted_cells(thickest), 1)
}

fn most_left_in(layers: [Film], cell: Cell) -> u32 {
  var most: u32 = 0
  for layer in layers { most = max(most, layer.wet[cell]) }
  most
}

fn painted_cells(paint: [u32]) -> Int { paint.count(units => units >= thinnest) }
