import ./balance { Hinge }
import ./drawn { Edits }

test "a label finds a place in the side view, whatever the gear and its hinge" (
  edits: Edits,
  hinge: Hinge,
  is_above: Bool,
) {
  design = Design { ..drawn.gear_after(edits).design, hinge }
  lines = design.ledger().lines
  frame = fit(reach(design, lines), :left, each(250.0, 540.0), 260.0)
  mark = design.load(lines, each(extended, folded)).center() else return
  offset = frame.clearest(mark, is_above, discs(design, lines, frame))
  expect 18.0 < frame.x(mark) + offset.x < frame.width and (offset.y < 0.0) == is_above
}
