import ../rules/founders
import ./angles { Angle }
import ./camera { Pose }
import ./depths { Depths }

// A founder some weeks on, perhaps with its left side trimmed.
data Sitter { id: Int where 0 <= it < 4, weeks: Int where 0 <= it <= 4, is_half_shorn: Bool }

fn Sitter.figure(self) -> Figure {
  var pig = copy founders.founders()[@id]
  for _ in 0..@weeks { pig.rest() }
  if @is_half_shorn {
    pig.groom(:trim(Set.of(body.spots_where(root => root.around < 20.0)), 15))
  }

  Figure(pig.genes, pig.coat)
}

// A hand at each point of a grid over the picture.
fn aims(pose: Pose, tool: Tool) -> List<Aim> {
  List.filled_by(16 * 12, index => Aim {
    camera: Camera(pose),
    point: at(75.0 + 50.0 * F64(index % 16), 45.0 + 50.0 * F64(index / 16)),
    tool,
  })
}

fn Aim.is_near(self, position: Vector) -> Bool {
  (@camera.project(position) - @point).length() <= reach_of(@tool) * @camera.scale
}

test "Braid takes hold wherever three locks that could be braided are in plain sight" (
  sitter: Sitter,
  pose: Pose,
) {
  set_time_limit(240s)
  (figure, sight) = (sitter.figure(), Depths(Camera(pose)))
  in_sight = figure.tufts
    .filter(tuft => tuft.lock.can_braid())
    .map(tuft => { tuft.strand.points.filter(point => sight.is_clear(point)) })

  for aim in aims(pose, :ribbon) {
    held = aim.tufts_to_braid(figure)
    expect held.all(tuft => tuft.lock.can_braid())
    expect held.size >= 3 or in_sight.count(points => points.any(it => aim.is_near(it))) < 3
  }
}

test "no tool reaches a lock through the body" (sitter: Sitter, pose: Pose) {
  set_time_limit(240s)
  expect_none_through_body(sitter, pose)
}

test "end on, no tool reaches the hair behind the head, or the roots behind the rump" {
  clementine = Sitter { id: 0, weeks: 0, is_half_shorn: false }
  expect_none_through_body(clementine, Pose { turn: each(0, -11, -173, 180), tilt: 5 })
}

fn expect_none_through_body(sitter: Sitter, pose: Pose) {
  (figure, sight) = (sitter.figure(), Depths(Camera(pose)))
  unburied = Map.of(figure.tufts, tuft => {
    points = tuft.strand.points + [roots[tuft.spot].position]
    (tuft.spot, points.filter(point => not sight.is_buried(point)))
  })

  for tool in [Tool.comb, Tool.scissors, Tool.ribbon] {
    for aim in aims(pose, tool) {
      reached = match tool {
        :comb => aim.comb_headings(figure, at(14.0, 0.0)).keys()
        :scissors => aim.tufts_to_trim(figure).map(tuft => tuft.spot)
        else => aim.tufts_to_braid(figure).map(tuft => tuft.spot)
      }

      through_body = reached.filter(spot => not unburied[spot].any(it => aim.is_near(it)))
      expect (tool, through_body) == (tool, [])
    }
  }
}

test "in each button's view, three roots under the hand make a braid of just the locks rooted there" {
  figure = Sitter { id: each(0, 1), weeks: 2, is_half_shorn: false }.figure()
  for aim in aims(each(Angle.all).pose, :ribbon) {
    rooted = figure.tufts.filter(tuft => {
      root = roots[tuft.spot]
      tuft.lock.can_braid()
        and aim.camera.nearness(root.normal) > 0.05
        and aim.is_near(root.position)
    })

    expect rooted.size < 3 or aim.tufts_to_braid(figure) == rooted
  }
}
