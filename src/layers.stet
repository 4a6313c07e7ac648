// Moves the nodes near a wall, so that each line leaves it squarely and at its height.
//
// A node is swung about the foot of its line, and drawn nearer or pushed away, toward its place on
// a straight line that leaves the wall squarely. The first layer gets all of that change. Deeper
// ones get a mean of it over a stretch that's about as wide as they're deep, so that lines give way
// to each other before they'd cross, and it fades out by the last layer.
import math { tau }
import ./cell { Quad }
import ./geometry { Point, can_be_node, distance, length, point }

// The stretch takes about this many layers to open, so that no line kinks at its second cell.
const opening_layers = 5.0

// A line that has been eased this many times isn't moved at all.
const max_easing = 8

// Each try eases twice as many lines as the last, so these are enough for a million.
const max_tries = 20 + max_easing

// A smaller change than this is only rounding.
const least_change = 1e-13

// A wall's nodes, and the layers of nodes that follow it. Only the inner ones are moved.
pub data Layers {
  // A node is `nodes[layer][position]`. Layer 0 is the wall.
  nodes: List<List<Point>>,
  height: F64,
  // The way that's square to the wall at each position, if there is one.
  inward: List<Point?>,
  // How far across the region each layer ideally is.
  fractions: List<F64>,
  // Whether the layers are on the left of someone who walks along the wall.
  lie_to_left: Bool,
  // The positions of any lines that are the first layer of a neighboring wall that's been met.
  fixed_lines: List<Int>,
}

// How a node should change, as the logarithm of a stretch in x and an angle in y, and how far from
// the wall that would put it. In that form, changes can be averaged however thin the layers are.
data Aim { change: Point = point(0, 0), depth: F64 = 0.0 }

// Returns the nodes with the wall met, except around the places where that would fold a cell.
pub fn Layers.fitted(self) -> List<List<Point>> {
  require @nodes.size >= 3, @inward.size >= 2

  aims = List.filled_by(@inward.size, position => @aims_along(position))
  var easings = List.filled(aims.size, 0)

  // Most folds are near the wall, where it's much cheaper to try again.
  for count in [16, 128] {
    if 4 * count <= @nodes.size { _ = @moved_without_folds(aims, edit easings, count) }
  }

  @moved_without_folds(aims, edit easings, @nodes.size) else copy @nodes
}

// Moves the first `count` layers, and eases lines until that folds nothing.
fn Layers.moved_without_folds(
  self,
  aims: [List<Aim>],
  edit easings: List<Int>,
  count: Int,
) -> List<List<Point>>? {
  for tries in 0..max_tries {
    moved = @moved(aims, easings, count)
    folds = @new_folds(moved)
    if not folds.has(true) { return moved }
    ease_around(edit easings, folds, 1 << tries)
  }

  none
}

// Eases each line that's within `reach` lines of a fold, once.
fn ease_around(edit easings: List<Int>, folds: [Bool], reach: Int) {
  var done = 0
  for fold, is_folded in folds {
    if not is_folded { continue }
    end = min(fold + 1 + reach, easings.size)
    for position in max(fold + 1 - reach, done)..end { easings[position] += 1 }
    done = end
  }
}

fn Layers.aims_along(self, position: Int) -> List<Aim> {
  line = @nodes.map(layer => layer[position])
  last = line.size - 1
  goal = bearing(@inward[position] else line[1] - line[0])

  // The ideal spacing is scaled to have the wall's height, and then grown to fill this line.
  var scale = @height / @fractions[1]
  growth = (length(line) / (scale * @fractions[last])).pow(1.0 / F64(last - 1))
  var aims = List.filled(last, Aim {}), angle = 0.0
  for layer in 1..last {
    // A line may wind more than half a turn about its foot, so take the angle nearest the last.
    swing = goal - bearing(line[layer] - line[0])
    angle = swing - tau * ((swing - angle) / tau).round()
    depth = scale * @fractions[layer]
    scale *= growth

    // A node that's on top of its foot can't be swung or stretched.
    change = point((depth / distance(line[0], line[layer])).ln(), angle)
    if change.is_finite() { aims[layer] = Aim { change, depth } }
  }

  aims
}

fn bearing(step: Point) -> F64 { step.y.atan2(step.x) }

// Easing a line widens its stretch, even in the first layer, so it may miss the wall.
fn Layers.moved(self, aims: [List<Aim>], easings: [Int], count: Int) -> List<List<Point>> {
  widenings = easings.map(times => {
    if times < max_easing { (F64(times).exp2() - 1.0) / 4.0 } else { F64.infinity() }
  })

  var moved = copy @nodes[..count]
  for layer in 1..min(count, @nodes.size - 1) {
    opening = F64(layer - 1) / (F64(layer - 1) + opening_layers)
    widths = List.filled_by(aims.size, i => (opening + widenings[i]) * aims[i][layer].depth)

    // Going by the layer before makes lines that have been pressed together move as one.
    changes = averaged(aims.map(line => line[layer].change), widths, moved[layer - 1])
    fade = @fade_at(layer)
    for position in 1..aims.size - 1 {
      leeway = @leeway(layer, position, aims[position][layer].depth, changes[position])
      (foot, change) = (@nodes[0][position], changes[position] * (fade * leeway))
      if change.max_abs_component() < least_change { continue }
      turn = point(change.y.cos(), change.y.sin()) * change.x.exp()
      place = foot + (@nodes[layer][position] - foot).rotate(turn)
      if can_be_node(place) { moved[layer][position] = place }
    }
  }

  moved
}

// How much of its change a layer gets, from 1 at the first to 0 at the last. Very thin layers get
// nearly all of it, since relaxing is slow to settle them and can leave them uneven.
fn Layers.fade_at(self, layer: Int) -> F64 {
  last = @nodes.size - 1
  progress = min(F64(layer - 1) / F64(last - 1), (@fractions[layer] / @fractions[last]).pow(0.3))
  1.0 - progress * progress * (3.0 - 2.0 * progress)
}

// How much of its change a node can have, and leave the neighboring walls' lines square and
// gradual. It's 0 on a fixed line, and nears 1 where the node is much further from that than from
// its wall.
fn Layers.leeway(self, layer: Int, position: Int, depth: F64, change: Point) -> F64 {
  var leeway = 1.0
  for fixed in @fixed_lines {
    gap = distance(@nodes[layer][position], @nodes[layer][fixed])
    if gap == 0.0 { return 0.0 }

    // A first edge goes all the way, unless it's among thinner layers, which that would tear apart.
    closeness = (depth - @height + change.length() * max(@height - gap, 0.0)) / gap
    leeway /= 1.0 + closeness * closeness
  }

  leeway
}

// Gives each of a line's points a mean of the values within about its width of it. The ends get 0.
// This solves `mean - width^2 * mean'' = value`, by elimination.
fn averaged(values: [Point], widths: [F64], line: [Point]) -> List<Point> {
  var means = List.filled(line.size, point(0, 0)), shares_of_next = List.filled(line.size, 0.0)
  for i in 1..line.size - 1 {
    (back, ahead) = (distance(line[i - 1], line[i]), distance(line[i], line[i + 1]))
    spread = 2.0 * widths[i] / (back + ahead)
    (pull_back, pull_ahead) = (spread * (widths[i] / back), spread * (widths[i] / ahead))
    pivot = 1.0 + pull_ahead + pull_back * (1.0 - shares_of_next[i - 1])

    // A point that's on top of its neighbor, or whose width is infinite, gets 0 too.
    if not pivot.is_finite() { continue }
    shares_of_next[i] = pull_ahead / pivot
    means[i] = (values[i] + pull_back * means[i - 1]) / pivot
  }

  for i in reverse 1..line.size - 1 { means[i] += shares_of_next[i] * means[i + 1] }
  means
}

// Whether moving the nodes has folded a cell, in any layer, between each line and the next.
fn Layers.new_folds(self, moved: [List<Point>]) -> List<Bool> {
  var has_fold = List.filled(@inward.size - 1, false)
  for layer in 0..moved.size - 1 {
    for position in 0..has_fold.size {
      if @is_folded(moved, layer, position) and not @is_folded(@nodes, layer, position) {
        has_fold[position] = true
      }
    }
  }

  has_fold
}

fn Layers.is_folded(self, nodes: [List<Point>], layer: Int, position: Int) -> Bool {
  (a, b) = (nodes[layer][position], nodes[layer][position + 1])
  (d, c) = (nodes[layer + 1][position], nodes[layer + 1][position + 1])
  if @lie_to_left { Quad { a, b, c, d }.is_folded() } else { Quad { a, b: d, c, d: b }.is_folded() }
}
