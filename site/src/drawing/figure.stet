// A whole guinea pig, worked out once for each change to its coat and painted from any side.
import browser
import ../rules/body { Spot, roots }
import ../rules/coat { Coat }
import ../rules/genes { Genes }
import ../rules/vector { Vector }
import ./camera { Camera }
import ./colors { color_at, jitter }
import ./features { Expression }
import ./fur { Tuft }
import ./shapes { Pen }
import ./strands { Ground }
import ./undercoat { Undercoat }

// A tuft is named by its position in the figure's list.
type Part = tuft(Int) | eye(side: F64) | ear(side: F64) | muzzle(side: F64)

// A part is painted behind the body if its skin faces away, and then in order of its place's depth.
// `head_start` brings it forward by that many millimeters, to stand clear of the hair around it.
data Piece { part: Part, place: Vector, facing: Vector, head_start: F64 = 0.0 }

pub type Figure {
  pub readonly tufts: List<Tuft>,
  genes: Genes,
  undercoat: Undercoat,
  pieces: List<Piece>,
}

// The muzzle's locks are lost in the down of the face.
const drawn_spots = body.spots_where(root => root.along > 0.16)

pub fn Figure.new(genes: Genes, coat: Coat) -> Figure {
  ground = Ground(coat)
  tufts = drawn_spots.map(spot => tuft_at(spot, genes, coat, ground))
  var pieces = head_pieces(-1.0) + head_pieces(1.0)
  for index, tuft in tufts {
    middle = tuft.strand.points[strands.steps / 2]
    pieces.push(Piece { part: :tuft(index), place: middle, facing: tuft.strand.facing })
  }

  Figure { tufts, genes, undercoat: Undercoat(genes, ground.relief), pieces }
}

fn head_pieces(side: F64) -> List<Piece> {
  (eye, ear) = (features.eye_skin(side), features.ear_skin(side))
  cheek = Vector { x: 0.7, z: 0.7 * side }
  [
    Piece { part: :eye(side), place: eye.position, facing: eye.normal, head_start: 14.0 },
    Piece { part: :ear(side), place: ear.position, facing: ear.normal, head_start: 26.0 },
    Piece { part: :muzzle(side), place: features.nose, facing: cheek, head_start: 30.0 },
  ]
}

fn tuft_at(spot: Spot, genes: Genes, coat: Coat, ground: Ground) -> Tuft {
  lock = coat.locks[spot]

  // Tangles use up length, and no two locks are quite alike.
  share = (1.0 - 0.005 * F64(lock.tangle)) * (0.92 + 0.1 * jitter(spot, 0))
  strand = ground.strand_from(spot, (F64(lock.length) + 3.0) * share)
  Tuft { spot, lock, strand, color: color_at(roots[spot], genes) }
}

pub fn Figure.paint(
  self,
  pen: Pen,
  camera: Camera,
  expression: Expression = :content,
  stride: F64 = 0.0,
) {
  depths = @pieces.map(piece => camera.nearness(piece.place) + piece.head_start)
  order = List.filled_by(depths.size, index => index).sorted_by(index => depths[index])
  features.paint_feet(pen, camera, stride)
  for is_near_side in [false, true] {
    if is_near_side { @undercoat.paint(pen, camera) }
    for index in order {
      piece = @pieces[index]
      if (camera.nearness(piece.facing) > -0.12) == is_near_side {
        @paint_part(pen, camera, piece.part, expression)
      }
    }
  }
}

fn Figure.paint_part(self, pen: Pen, camera: Camera, part: Part, expression: Expression) {
  match part {
    :tuft(index) => @tufts[index].paint(pen, camera)
    :eye(side) => {
      features.paint_eye(pen, camera, side, color_at(features.eye_skin(side), @genes), expression)
    }
    :ear(side) => features.paint_ear(pen, camera, side, color_at(features.ear_skin(side), @genes))
    :muzzle(side) => {
      features.paint_muzzle(pen, camera, side)
      features.paint_whiskers(pen, camera, side)
    }
  }
}
