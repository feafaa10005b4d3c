// The command line, and what follows from it: the device, its range and the candidates.
import cli
import ./choice { Menu, Range, TimeStep }
import ./energy { Amount, Device, Time }
import ./fleet { Devices }

// Picks the deep-sleep timeout with the lowest expected energy for a recording of idle gaps.
// Several recordings are a fleet. Each is fitted by itself, and they get the one timeout that costs
// the least per second, averaged over all their devices.
// For a device that's set in steps, give --step. Any change that's advised is then to a multiple.
pub data Options {
  // one gap per line, in whole microseconds (- or none: standard input)
  files: List<cli.FileOrDash>,
  devices: List<Devices>,     // devices for each FILE, in the same order, or else 1 each
  idle_power: Amount,         // power drawn while idle, in milliwatts
  sleep_power: Amount,        // power drawn in deep sleep, in milliwatts
  transition_energy: Amount,  // energy to enter sleep and wake again, in microjoules
  wake_latency: Time,         // how long waking delays a request, such as 2ms
  latency_price: Amount,      // price of a millisecond of wake latency, in microjoules
  min_timeout: Time,          // shortest timeout that the device allows
  max_timeout: Time,          // longest timeout that the device allows
  current: Time,              // the timeout that it uses now
  candidates: List<Time>,     // a timeout to try, in place of round numbers across the range
  step: TimeStep?,            // move each candidate to the nearest multiple of this in the range
}
  where min_timeout <= max_timeout, "--min-timeout is above --max-timeout",
    devices.is_empty() or devices.size == max(files.size, 1),
    "give --devices once for each recording, or not at all",
    files.count(file => file.file() is none) <= 1, "only one recording can be standard input"

pub Options is cli.Cli {
  files as "FILE",
  devices as "--devices N",
  idle_power as "--idle-power MW",
  sleep_power as "--sleep-power MW",
  transition_energy as "--transition-energy UJ",
  latency_price as "--latency-price UJ",
  candidates as "--candidate"
}

pub fn Options.device(self) -> Device {
  Device {
    idle_power: @idle_power,
    sleep_power: @sleep_power,
    transition_energy: @transition_energy,
    wake_latency: @wake_latency,
    latency_price: @latency_price,
  }
}

pub fn Options.range(self) -> Range { Range { shortest: @min_timeout, longest: @max_timeout } }

fn Options.candidates_or_defaults(self) -> List<Time> {
  if @candidates.is_empty() { choice.default_candidates(@range(), @current) } else { @candidates }
}

fn Options.candidates_to_price(self) -> List<Time> {
  step = @step else return @candidates_or_defaults()
  choice.in_steps(@range(), step, @candidates_or_defaults())
}

// A user who lists no candidates is never told to leave an allowed setting for no gain, even if a
// step moves that setting out of the candidates.
pub fn Options.menu(self) -> Menu {
  Menu {
    range: @range(),
    candidates: @candidates_to_price(),
    current: @current,
    may_add_current: @candidates.is_empty(),
  }
}

// The current setting is tried on the recorded gaps even if it isn't a candidate.
pub fn Options.timeouts_to_tally(self) -> List<Time> { @candidates_to_price() + [@current] }
