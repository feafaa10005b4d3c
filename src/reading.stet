// Reads the recordings that the user named, and reports each line that's skipped.
import cli
import io
import system
import ./energy { Time }
import ./fleet { Devices, Member }
import ./options { Options }
import ./options_spec { is_tallied_for }
import ./recording { Recording, gap_on, is_bad }

// `label` goes before the message for a skipped line.
pub fn read_recording(file: cli.FileOrDash?, label: Str, timeouts: [Time]) -> Recording {
  claim if succeeds {
    result.lines == Recording.add_line.calls.size and result.skipped == Log.line.calls.size
  }

  claim if succeeds {
    every timeout: Time { result.tally.timeouts.has(timeout) == timeouts.has(timeout) }
  }

  // A read that fails partway never passes for a shorter recording.
  claim if succeeds { io.Reader.each_line returned _ }

  var recording = Recording(timeouts)
  io.reader_or_stdin(file?.path()).each_line(line => {
    // Every line is counted or reported, unless it's blank.
    claim recording.histogram.gaps
      == old recording.histogram.gaps + if gap_on(line) is some(gap) { [gap] } else { [] }
    claim Log.line.calls.size == if is_bad(line) { 1 } else { 0 }

    if recording.add_line(line) is some(problem) {
      Log.line(
        "sleepfit: {system.unquoted_line(label)}skipped line {recording.lines}: {problem.message}"
      )
    }
  })

  recording
}

// Why one of a fleet's recordings can't be used.
pub data Unusable { message: Text }

fn read_member(file: cli.FileOrDash, devices: Devices, timeouts: [Time]) -> Member {
  claim before read_recording(read, _, _) { read == file }
  claim if succeeds {
    result.devices == devices
      and last read_recording returned read
      and identical(read, result.recording)
  }

  // It's refused only if it can't be read, or covers no time.
  claim every read_recording(_, _, _) returned read { fails == (read.histogram.gaps.sum() == 0) }
  claim read_recording called

  claim if succeeds {
    every timeout: Time {
      result.recording.tally.timeouts.has(timeout) == timeouts.has(timeout)
    }
  }

  name = file.text()
  recording = read_recording(file, "{name}: ", timeouts) catch e {
    fail Unusable { message: "{e}" }
  }

  if recording.histogram.total == 0 {
    fail Unusable { message: "{name}: there are no gaps to fit" }
  }

  if recording.tally.micros() == 0 {
    fail Unusable { message: "{name}: every gap is 0, so the recording covers no time" }
  }

  Member { name, devices, recording }
}

pub fn read_fleet(options: Options) -> List<Member> {
  claim fails == (read_member failed _)

  // Each file is read once, in order, with the devices that were given for it, and is kept there.
  claim before read_member(file, devices, _) {
    index = read_member.calls.size
    options.files.get(index) == file and devices == (options.devices.get(index) else 1)
  }

  claim if succeeds {
    every index, member in result {
      any read_member(file, devices, _) returned read {
        file == options.files[index]
          and devices == (options.devices.get(index) else 1)
          and identical(read, member)
      }
    }
  }

  claim if succeeds {
    result.size == options.files.size
      and every member in result { is_tallied_for(options, member.recording) }
  }

  timeouts = options.timeouts_to_tally()
  var members = List<Member>()
  for index, file in options.files {
    devices = if options.devices.is_empty() { 1 } else { options.devices[index] }
    members.push(read_member(file, devices, timeouts))
  }

  members
}
