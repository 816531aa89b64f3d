// Draws slabs, and places other pictures on them.
import ./slab { Slab }

pub fn placement(slab: Slab) -> Text {
  "translate({slab.center.x.to_fixed(2)} {slab.center.y.to_fixed(2)}) rotate({slab.degrees().to_fixed(1)})"
}

pub view Outline(slab: Slab, ...rect) {
  <rect
    ...
    transform={placement(slab)}
    x={-slab.half_length}
    y={-slab.half_thickness}
    width={2.0 * slab.half_length}
    height={2.0 * slab.half_thickness}
  />
}
