// Lays a movement's steps out under their headings, each bar starting where the last one ended.
import ./figures { percent }
import ./story { Kind, Step }

// `left` and `width` are percentages of the range that the running total goes through.
pub data Bar { step: Step, left: F64, width: F64 }
pub data Chapter { key kind: Kind, bars: List<Bar>, grams: Int }

pub fn chapters(steps: [Step]) -> List<Chapter> {
  bars = laid_end_to_end(steps.sorted_by(step => Int(step.reason.kind)))
  bars
    .group_by(bar => bar.step.reason.kind)
    .map((kind, own) => Chapter { kind, bars: own, grams: own.sum(bar => bar.step.shift.grams) })
}

fn laid_end_to_end(steps: [Step]) -> List<Bar> {
  var running: List<Int> = [0]
  for at, step in steps { running.push(running[at] + step.shift.grams) }
  (low, high) = (running.min() else 0, running.max() else 0)

  List.filled_by(steps.size, at => Bar {
    step: steps[at],
    left: percent(min(running[at], running[at + 1]) - low, high - low).round_to(1),
    width: percent(steps[at].shift.grams.abs(), high - low).round_to(1),
  })
}
