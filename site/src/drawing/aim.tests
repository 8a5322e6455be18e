import ../rules/founders
import ./camera { Pose }
import ./depths

// A founder some weeks on, perhaps with its left side trimmed.
data Sitter { id: Int where 0 <= it < 4, weeks: Int where 0 <= it <= 4, is_half_shorn: Bool }

fn Sitter.figure(self) -> Figure {
  var pig = copy founders.founders()[@id]
  for _ in 0..@weeks { pig.rest() }
  if @is_half_shorn {
    pig.groom(:trim(Set.of(body.spots_where(root => root.around < 20.0)), 15))
  }

  Figure(pig.genes, pig.coat)
}

// A hand at each point of a grid over the picture.
fn aims(pose: Pose, tool: Tool) -> List<Aim> {
  List.filled_by(16 * 12, index => Aim {
    camera: Camera(pose),
    point: at(75.0 + 50.0 * F64(index % 16), 45.0 + 50.0 * F64(index / 16)),
    reach: reach_of(tool),
  })
}

fn Aim.is_near(self, position: Vector) -> Bool {
  (@camera.project(position) - @point).length() / @camera.scale <= @reach + 0.001
}

test "Braid takes hold wherever three locks that could be braided are in plain sight" (
  sitter: Sitter,
  pose: Pose,
) {
  (figure, lens) = (sitter.figure(), Camera(pose))
  in_sight = figure.tufts.filter(tuft => tuft.lock.can_braid()).map(tuft => {
    tuft.strand.points.filter(point => depths.is_clear(point, lens))
  })

  for aim in aims(pose, :ribbon) {
    held = aim.tufts_to_braid(figure)
    expect held.all(tuft => tuft.lock.can_braid())
    expect held.size >= 3 or in_sight.count(points => points.any(it => aim.is_near(it))) < 3
  }
}

test "no tool reaches a lock through the body" (sitter: Sitter, pose: Pose) {
  (figure, lens) = (sitter.figure(), Camera(pose))
  unburied = Map.of(figure.tufts, tuft => {
    points = tuft.strand.points + [roots[tuft.spot].position]
    (tuft.spot, points.filter(point => not depths.is_buried(point, lens)))
  })

  for tool in [Tool.comb, Tool.scissors, Tool.ribbon] {
    for aim in aims(pose, tool) {
      reached = match tool {
        :comb => aim.comb_headings(figure, at(14.0, 0.0)).keys()
        :scissors => aim.tufts_to_trim(figure).map(tuft => tuft.spot)
        else => aim.tufts_to_braid(figure).map(tuft => tuft.spot)
      }

      through_body = reached.filter(spot => not unburied[spot].any(it => aim.is_near(it)))
      expect (tool, through_body) == (tool, [])
    }
  }
}
