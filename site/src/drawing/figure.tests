import ../rules/body
import ../rules/samples
import ./angles { Angle }
import ./camera { Pose }

test "the tallest crest stays in a portrait's frame, and a short coat isn't shrunk" {
  long = Genes { ..samples.knotty, full_length: 100 }
  lens = Camera(Pose { turn: 90, tilt: 5 }, zoom: 1.5)
  crested = Figure(long, samples.coat_after(7, long))
  framed = crested.framed_by(lens)
  expect framed.scale < lens.scale
  for tuft in crested.tufts {
    for point in tuft.strand.points.map(it => framed.project(it)) {
      expect 0.0 < point.x < camera.width and 0.0 < point.y < camera.height
    }
  }

  expect Figure(long, samples.coat_after(0, long)).framed_by(Camera(Pose {})) == Camera(Pose {})
}

test "hair stands up where it's combed together, and lies down where it isn't" {
  var coat = samples.coat_after(3, samples.smooth)
  expect highest(Figure(samples.smooth, coat)) < 140.0
  back = body.spots_where(root => root.along > 0.4 and root.around.abs() < 40.0)
  inward =
    Map.of(back, spot => (spot, body.Heading(if roots[spot].around < 0.0 { 90 } else { 270 })))
  for _ in 0..6 { coat.apply(:comb(inward)) }
  expect highest(Figure(samples.smooth, coat)) > 165.0
}

fn highest(figure: Figure) -> F64 {
  figure.tufts.flat_map(tuft => tuft.strand.points.map(point => point.y)).max() else 0.0
}

test "the area to repaint after a cut takes in where the hair used to be" {
  var coat = samples.coat_after(5, samples.smooth)
  (before, lens) = (Figure(samples.smooth, coat), Camera(Angle.top.pose))
  cut = body.spots_where(root => 0.45 < root.along < 0.5 and root.around.abs() < 20.0)
  coat.apply(:trim(Set.of(cut), 5))
  changed = Figure(samples.smooth, coat).changes_since(before, lens)
  expect changed.right - changed.left < camera.width / 2.0
  for tuft in before.tufts.filter(it => cut.has(it.spot)) {
    expect tuft.strand.points.all(point => area.around(lens.project(point), 1.0).overlaps(changed))
  }
}
