// The rays that someone would like to see on the card.
import math { tau }
import ../physics/card { Card }
import ../physics/color { Color, nearest_color }
import ../physics/geometry { Point, cell_count, middle_of }

// A stroke is kept as points this many cells apart.
pub const spacing = 5.0

// Paint that's nearer the spindle than this can hardly be made to run.
pub const nearest = 24.0

// Planning takes longer with every point, so a sketch has a limit.
const most_points = 9000

// The score ignores a cell that has fewer units of wet paint than this.
const thinnest = 5

pub data Stroke { color: Color, points: List<Point> }

// Draws on toward `to`. A hand that jumps leaves the same points as one that glides.
pub fn Stroke.extend_to(edit self, to: Point) {
  var last = @points.last() else return
  while last.distance_to(to) >= spacing and @points.size < most_points {
    last = last.toward(to, spacing / last.distance_to(to))
    @points.push(last)
  }
}

// The stroke and its copies, spaced evenly round the card.
pub fn Stroke.repeated(self, times: Size) -> List<Stroke> {
  List.filled_by(times, index => {
    angle = tau * F64(index) / F64(times)
    Stroke { color: @color, points: @points.map(point => point.turned(angle)) }
  })
}

// The stretches of the stroke that paint can reach. They're long enough to have a direction.
fn Stroke.paintable_parts(self) -> List<Stroke> {
  var parts = List<Stroke>(), points = List<Point>()
  for point in @points {
    if point.is_on_card() and point.length() >= nearest {
      points.push(point)
    } else {
      parts.push(Stroke { color: @color, points: replace(edit points, []) })
    }
  }

  parts.push(Stroke { color: @color, points })
  parts.filter(part => part.points.size >= 3)
}

pub type Refusal = too_short | full

pub type Sketch { pub readonly rays: List<Stroke> = [] }

pub fn Sketch.new() -> Sketch { Sketch {} }

pub fn Sketch.add(edit self, stroke: Stroke, times: Size) {
  claim succeeds or identical(self, old self)

  added = stroke.paintable_parts().flat_map(part => part.repeated(times))
  if added.is_empty() { fail Refusal.too_short }
  if point_count(@rays) + point_count(added) > most_points { fail Refusal.full }
  @rays.extend(added)
}

fn point_count(rays: [Stroke]) -> Int { rays.sum(ray => ray.points.size) }

// README.md's rule for a point that counts, with its figures.
spec fn has_own_color_near(card: Card, point: Point, color: Color) -> Bool {
  any cell in 0..cell_count {
    middle_of(cell).distance_to(point) <= 8.0
      and card.film.wet[cell] >= 5
      and nearest_color(card.film.wet_tint[cell]) == color
  }
}

// The share of the sketch that has wet paint of its own color within 8 cells, as a percent.
pub fn Sketch.percent_painted(self, card: Card) -> Int {
  // Paint of another color earns nothing.
  claim result * point_count(@rays)
    <= 100 * @rays.sum(ray => {
      ray.points.count(point => has_own_color_near(card, point, ray.color))
    })

  painted = @rays.sum(ray => ray.points.count(point => is_painted_near(card, point, ray.color)))
  painted * 100 / max(point_count(@rays), 1)
}

fn is_painted_near(card: Card, point: Point, color: Color) -> Bool {
  claim if result { has_own_color_near(card, point, color) }

  point.cells_within(8.0).any(cell => {
    card.film.wet[cell] >= thinnest and nearest_color(card.film.wet_tint[cell]) == color
  })
}

// The share of the wet cells that are more than 16 cells from every point, as a percent.
pub fn Sketch.percent_astray(self, card: Card) -> Int {
  var far = copy card.film.wet
  for ray in @rays {
    for point in ray.points {
      for cell in point.cells_within(16.0) { far[cell] = 0 }
    }
  }

  wet_cells(far) * 100 / max(wet_cells(card.film.wet), 1)
}

fn wet_cells(wet: [u32]) -> Int { wet.count(units => units >= thinnest) }
