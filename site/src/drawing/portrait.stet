// A portrait keeps the coat itself and not its pixels, so it's sharp at any size.
import browser
import json { Json }
import ../rules/coat { Coat }
import ../rules/genes { Genes }
import ../rules/pig { Name, Pig }
import ../rules/styles { Style }
import ./backdrops { Backdrop }
import ./camera { Camera, Pose }
import ./figure { Figure }
import ./shapes { Pen }
import ./turntable

pub data Portrait {
  name: Name,
  genes: Genes,
  coat: Coat,
  styles: List<Style>,
  pose: Pose,
  backdrop: Backdrop,
}

pub Portrait is Json

pub fn Portrait.new(pig: Pig, pose: Pose, backdrop: Backdrop) -> Portrait {
  worn = styles.styles_of(pig.genes, pig.coat)
  Portrait { name: pig.name, genes: pig.genes, coat: pig.coat, styles: worn, pose, backdrop }
}

pub fn Portrait.paint(self, pen: Pen) {
  sitter = Figure(@genes, @coat)
  var camera = Camera(@pose, zoom: 1.08)
  camera.center.y += 38.0
  camera = sitter.framed_by(camera)
  @backdrop.paint(pen)
  turntable.paint_shadow(pen, camera)
  sitter.paint(pen, camera)
}
