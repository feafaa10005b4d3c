// Recordings that several of the tests use.
import server/scenarios { write_file }
import ../buckets { Gap }
import ../main { with_tool }
import ./tool { one_gap_warning }

pub fn as_lines<T: Shown>(gaps: [T]) -> Text { gaps.map(gap => "{gap}\n").join("") }

// Gaps that are evenly spread over the quantiles of an exponential.
pub fn bursts(count: Size, mean: F64) -> Text {
  as_lines(List.filled_by(count, index => (-mean * ((F64(index) + 0.5) / F64(count)).ln()).floor()))
}

// Gaps this long always repay a wake-up, so a shorter timeout is always cheaper.
pub const long_gaps = "1000000\n3000000\n"

pub fn bursts_and_pauses() -> Text { bursts(200, 2600.0) + bursts(20, 500_000.0) }

pub fn with_timer(period: Gap) -> Text { bursts(93, 500.0) + "{period}\n".repeat(7) + "1000000\n" }

pub const timer_pause_warning = one_gap_warning(1_000_000, "71.62%")

pub fn with_recordings(scene: fn()) {
  with_tool(() => {
    write_file("busy.txt", bursts(480, 20_000.0) + bursts(20, 400_000.0))
    write_file("quiet.txt", bursts(150, 2000.0) + bursts(350, 3e6))
    write_file("short.txt", bursts(40, 3000.0))
    write_file("slow.txt", bursts(30, 900_000.0))
    write_file("timer.txt", bursts(160, 2000.0) + "60000\n".repeat(40))
    write_file("stuck.txt", "0\n0\n0\n")
    scene()
  })
}
