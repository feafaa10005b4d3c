// Small recordings and fleets for generated tests.
import server/scenarios { write_file }
import ../choice { Range }
import ../energy { Time }
import ../fleet { Devices }
import ./recordings { as_lines }

// Times are drawn in ticks of 10 ms, so that gaps often fall on a timeout or just beside one.
pub type Ticks = Int where 0 <= it <= 12
pub type Offset = Int where -1 <= it <= 1
pub type DrawnGaps = List<(Ticks, Offset)> where 1 <= it.size <= 12

pub fn in_micros(gaps: DrawnGaps) -> List<Int> {
  gaps.map(((ticks, offset)) => max(ticks * 10_000 + offset, 0))
}

// The first gap is never 0, so the recording covers some time.
pub data DrawnRecording { devices: Devices, first: Ticks, rest: DrawnGaps }
pub type DrawnFleet = List<DrawnRecording> where 2 <= it.size <= 4

pub fn DrawnRecording.gaps(self) -> List<Int> { in_micros(@rest) + [@first * 10_000 + 1] }

// Saves each recording under its index.
pub fn write_fleet(recordings: DrawnFleet) {
  for index, recording in recordings { write_file("{index}.txt", as_lines(recording.gaps())) }
}

pub fn fleet_arguments(recordings: DrawnFleet, order: [Int]) -> Text {
  order.map(index => "{index}.txt --devices {recordings[index].devices}").join(" ")
}

// This doesn't ask the range, whose answer is under test.
pub fn within(range: Range, timeouts: [Time]) -> List<Time> {
  timeouts.filter(timeout => range.shortest <= timeout <= range.longest)
}
