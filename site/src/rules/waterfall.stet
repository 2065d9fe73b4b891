// Lays a movement's steps out under their headings, each bar starting where the last one ended.
import ./figures { percent }
import ./story { Kind, Step }

// `left` and `width` are percentages of the range that the running total goes through.
pub data Bar { step: Step, left: F64, width: F64 }
pub data Chapter { key kind: Kind, bars: List<Bar>, predicted: Int }

pub fn chapters(steps: [Step]) -> List<Chapter> {
  claim result.sum(chapter => chapter.predicted) == steps.sum(step => step.shift.predicted)
  claim every chapter in result {
    chapter.predicted == chapter.bars.sum(bar => bar.step.shift.predicted)
  }

  sorted = steps.sorted_by(step => Int(step.reason.kind))
  bars = laid_end_to_end(sorted)
  groups = bars.group_by(bar => bar.step.reason.kind)
  prove bars.sum(bar => bar.step.shift.predicted) == sorted.sum(step => step.shift.predicted)
  proof sum_by_groups(bars, bar => bar.step.reason.kind, groups, bar => bar.step.shift.predicted)
  groups.map((kind, own) => Chapter {
    kind,
    bars: own,
    predicted: own.sum(bar => bar.step.shift.predicted),
  })
}

fn laid_end_to_end(steps: [Step]) -> List<Bar> {
  claim identical(result.map(bar => bar.step)[..], steps)

  var running: List<Int> = [0]
  for at, step in steps { running.push(running[at] + step.shift.predicted) }
  (low, high) = (running.min() else 0, running.max() else 0)

  List.filled_by(steps.size, at => Bar {
    step: steps[at],
    left: percent(min(running[at], running[at + 1]) - low, high - low).round_to(1),
    width: percent(steps[at].shift.predicted.abs(), high - low).round_to(1),
  })
}
