// Rounds the parts of the sheet's sum to whole seconds, so that it still adds up.
import ./units { Seconds, nearest_second }
import ./wording

// The time for paces, changes, handovers, rests and scenes.
pub type Subtotals = [Seconds; 5]

// Each part loses its tenths. The seconds that the total then lacks go one each to the parts that
// lost the most, and of two that lost the same, to the earlier.
pub fn whole_seconds(parts: Subtotals) -> List<Int> {
  proved require every part in parts { part >= 0 }
  spec tenths = parts.map(part => part.units)
  claim result.size == 5
  claim every index in 0..5 { result[index] == wording.rounded_part(tenths, index) }

  lost = parts.map(part => part.units % 10)
  lacking = (lost.sum() + 5) / 10
  var rounded = parts.map(part => part.units / 10)
  prove lacking + rounded.sum() == nearest_second(tenths.sum())
  for index, own in lost {
    invariant every at in 0..5 {
      rounded[at] == if at < index { wording.rounded_part(tenths, at) } else { tenths[at] / 10 }
    }

    ahead = lost[..index].count(other => other >= own) + lost[index..].count(other => other > own)
    prove wording.rounded_part(tenths, index)
        == tenths[index] / 10 + if ahead < lacking { 1 } else { 0 } by {
      cases index
    }

    if ahead < lacking { rounded[index] += 1 }
  }

  rounded
}

test "parts go to the nearest second if they then add up" {
  expect whole_seconds([4.5, 0, 0, 60, 0]) == [5, 0, 0, 60, 0]
  expect whole_seconds([1.4, 2.5, 0, 3.1, 4.9]) == [1, 3, 0, 3, 5]
}

test "otherwise as few as possible go the other way, and a part that's whole never does" {
  expect whole_seconds([1.5, 0, 0, 30.5, 0]) == [2, 0, 0, 30, 0]
  expect whole_seconds([1.5, 0, 0, 30.6, 0]) == [1, 0, 0, 31, 0]
  expect whole_seconds([0, 7, 1.3, 1.4, 0]) == [0, 7, 1, 2, 0]
  expect whole_seconds([0.4, 0.4, 0.4, 0.4, 0.4]) == [1, 1, 0, 0, 0]
  expect whole_seconds([0.5, 0.5, 0.5, 0.5, 0.5]) == [1, 1, 1, 0, 0]
}
