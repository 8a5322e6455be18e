// A whole guinea pig, worked out once for each change to its coat and painted from any side.
import browser
import ../rules/body { Spot, roots }
import ../rules/coat { Coat }
import ../rules/genes { Genes }
import ../rules/lock { Braid }
import ../rules/vector { Vector }
import ./area { Area }
import ./camera { Camera }
import ./colors { color_at, jitter }
import ./features { Expression }
import ./fur { Tuft }
import ./plaits { Plait }
import ./shapes { Pen }
import ./strands { Ground }
import ./undercoat { Undercoat }

// A tuft or a plait is named by its position in the figure's list.
type Part = tuft(Int) | plait(Int) | eye(side: F64) | ear(side: F64) | muzzle(side: F64)

// A part is painted behind the body if its skin faces away, and then in order of its place's depth.
// `head_start` brings it forward by that many millimeters, to stand clear of the hair around it.
data Piece { part: Part, place: Vector, facing: Vector, head_start: F64 = 0.0 }

pub type Figure {
  pub readonly tufts: List<Tuft>,
  pub readonly plaits: List<Plait>,
  genes: Genes,
  undercoat: Undercoat,
  pieces: List<Piece>,
}

// The muzzle's locks are lost in the down of the face.
const drawn_spots = body.spots_where(root => root.along > 0.16)

pub fn Figure.new(genes: Genes, coat: Coat) -> Figure {
  ground = Ground(coat)
  plaits = coat.braids().map((braid, spots) => {
    Plait(braid, spots, coat, ground, spots.map(spot => color_at(roots[spot], genes)))
  })

  tufts = drawn_spots.map(spot => tuft_at(spot, genes, coat, ground, plaits))
  var pieces = head_pieces(-1.0) + head_pieces(1.0)
  for index, tuft in tufts {
    middle = tuft.strand.points[strands.steps / 2]
    pieces.push(Piece { part: :tuft(index), place: middle, facing: tuft.strand.facing })
  }

  for index, plait in plaits {
    pieces.push(Piece {
      part: :plait(index),
      place: plait.points[2],
      facing: plait.facing,
      head_start: 45.0,
    })
  }

  Figure { tufts, plaits, genes, undercoat: Undercoat(genes, ground.relief), pieces }
}

fn head_pieces(side: F64) -> List<Piece> {
  (eye, ear) = (features.eye_skin(side), features.ear_skin(side))
  cheek = Vector { x: 0.7, z: 0.7 * side }
  [
    Piece { part: :eye(side), place: eye.position, facing: eye.normal, head_start: 14.0 },
    Piece { part: :ear(side), place: ear.position, facing: ear.normal, head_start: 26.0 },
    Piece { part: :muzzle(side), place: features.nose, facing: cheek, head_start: 30.0 },
  ]
}

fn tuft_at(spot: Spot, genes: Genes, coat: Coat, ground: Ground, plaits: [Plait]) -> Tuft {
  lock = coat.locks[spot]

  // Tangles use up length, and no two locks are quite alike.
  share = (1.0 - 0.005 * F64(lock.tangle)) * (0.92 + 0.1 * jitter(spot, 0))
  strand = match plaits.first_where(plait => plait.braid == lock.braid) {
    some(plait) => plait.strand_from(spot)
    none => ground.strand_from(spot, (F64(lock.length) + 3.0) * share)
  }

  Tuft {
    spot,
    lock,
    strand,
    color: color_at(roots[spot], genes),
    parting: ground.relief[spot].parting,
  }
}

// The camera, drawn back from the animal if its hair would otherwise be cut off.
pub fn Figure.framed_by(self, lens: Camera) -> Camera {
  var extent = area.nowhere
  for tuft in @tufts { extent = extent.joined(tuft.area(lens)) }
  for plait in @plaits {
    extent =
      extent.joined(area.around_all(plait.points.map(it => lens.project(it)), 20.0 * lens.scale))
  }

  center = lens.center
  overflow = [
    (center.x - extent.left) / center.x,
    (center.y - extent.top) / center.y,
    (extent.right - center.x) / (camera.width - center.x),
    (extent.bottom - center.y) / (camera.height - center.y),
  ]

  Camera { ..lens, scale: lens.scale / max(overflow.max() else 1.0, 1.0) }
}

pub data Manner {
  expression: Expression = :content,

  // The angle of a walk's cycle, which is 0 for an animal that's standing.
  stride: F64 = 0.0,

  // While the whole animal is moving, fewer wisps are painted.
  is_hurried: Bool = false,

  // Hair that's outside this area may be left out.
  within: Area = area.everywhere,

  // With this, everything else rubs out what it covers, which leaves just what shows of the braid.
  only_braid: Braid? = none,
}

fn Manner.choose_ink(self, pen: Pen, braid: Braid?) {
  if @only_braid is none { return }
  pen.global_composite_operation = if braid == @only_braid {
    :source_over
  } else {
    :destination_out
  }
}

pub fn Figure.paint(self, pen: Pen, camera: Camera, manner: Manner = Manner {}) {
  depths = @pieces.map(piece => camera.nearness(piece.place) + piece.head_start)
  order = List.filled_by(depths.size, index => index).sorted_by(index => depths[index])
  manner.choose_ink(pen, none)
  features.paint_feet(pen, camera, manner.stride)
  for index in order {
    if @pieces[index].is_behind(camera) and not @is_hidden(@pieces[index].part, camera) {
      @paint_part(pen, camera, @pieces[index].part, manner)
    }
  }

  manner.choose_ink(pen, none)
  @undercoat.paint(pen, camera, manner.within)
  for index in order {
    if not @pieces[index].is_behind(camera) {
      @paint_part(pen, camera, @pieces[index].part, manner)
    }
  }
}

fn Piece.is_behind(self, camera: Camera) -> Bool { camera.has_behind(@facing) }

// Whether the body would be painted over all of this part.
fn Figure.is_hidden(self, part: Part, camera: Camera) -> Bool {
  part is :tuft(index) and @tufts[index].strand.points.all(it => @undercoat.covers(it, camera))
}

fn Figure.braid_of(self, part: Part) -> Braid? {
  match part {
    :tuft(index) => @tufts[index].lock.braid
    :plait(index) => @plaits[index].braid
    else => none
  }
}

fn Figure.paint_part(self, pen: Pen, camera: Camera, part: Part, manner: Manner) {
  manner.choose_ink(pen, @braid_of(part))
  match part {
    :tuft(index) => if @tufts[index].area(camera).overlaps(manner.within) {
      @tufts[index].paint(pen, camera, manner.is_hurried)
    }
    :plait(index) => if @plaits[index].area(camera).overlaps(manner.within) {
      @plaits[index].paint(pen, camera)
    }
    :eye(side) => {
      lid = color_at(features.eye_skin(side), @genes)
      features.paint_eye(pen, camera, side, lid, manner.expression)
    }
    :ear(side) => features.paint_ear(pen, camera, side, color_at(features.ear_skin(side), @genes))
    :muzzle(side) => {
      features.paint_muzzle(pen, camera, side)
      features.paint_whiskers(pen, camera, side)
    }
  }
}

// The part of the picture that differs from an earlier figure of the same animal.
pub fn Figure.changes_since(self, before: Figure, camera: Camera) -> Area {
  if @plaits != before.plaits { return area.everywhere }
  var changed = @undercoat.changes_since(before.undercoat, camera)
  for index, tuft in @tufts {
    if tuft != before.tufts[index] {
      changed = changed.joined(tuft.area(camera)).joined(before.tufts[index].area(camera))
    }
  }

  changed
}
