// Options that are refused, and what the user is told.
import server/scenarios
import ../main { with_tool }
import ./recordings { long_gaps, with_recordings }
import ./tool { refusal, sleepfit, time_options }

test "impossible devices are refused" with scenarios {
  with_tool(() => {
    expect sleepfit("gaps --sleep-power -1")
      == refusal("--sleep-power: can't be negative (see --help)")
    expect sleepfit("gaps --min-timeout 3s")
      == refusal("--min-timeout is above --max-timeout (see --help)")
    expect sleepfit("--idle-power 1e308", input: long_gaps)
      == refusal("the powers or prices are so large that the costs overflow")
  })
}

test "one tick of a 32 kHz clock is refused, with the reason" with scenarios {
  with_tool(() => {
    expect sleepfit("--candidate 30.518us", input: "5000\n")
      == refusal("--candidate has to come to whole microseconds (see --help)")
  })
}

test "every option takes a time in whole microseconds, and says so of any other" (
  micros: u16,
  millionths: u16,
  is_joined: Bool,
) with scenarios {
  (unit, places) = each(("us", 6), ("ms", 9), ("s", 12))
  fraction = each(0, Int(millionths) + 1)
  picos = Int(micros) * 1_000_000 + fraction
  written = "{picos / 10.pow(places)}.{(picos % 10.pow(places)).zero_pad(places)}{unit}"
  with_tool(() => {
    for option in time_options() {
      run = sleepfit("{option}{if is_joined { "=" } else { " " }}{written} gaps")
      if fraction == 0 {
        expect run == sleepfit("{option} {micros}us gaps") and not run.stderr.contains(" has to ")
      } else {
        expect run == refusal("{option} has to come to whole microseconds (see --help)")
      }
    }
  })
}

test "what isn't a length of time at all isn't blamed on microseconds" with scenarios {
  written = each("soon", "30.518", "1,5ms", "-1ms", "37000y", "")
  with_tool(() => {
    for option in time_options() {
      expect sleepfit("{option}={written} gaps")
        == refusal("{option} has to be a length of time, such as 250ms, 30s or 1h30m (see --help)")
    }
  })
}

// Reading the first file would fail with another message.
test "a bad --devices or a second dash is refused before anything is read" with scenarios {
  with_recordings(() => {
    for arguments in [
      "short.txt slow.txt --devices 40",
      "missing slow.txt --devices 1 --devices 2 --devices 3",
      "missing --devices 1 --devices 2",
      "--devices 1 --devices 2",
    ] {
      expect sleepfit(arguments)
        == refusal("give --devices once for each recording, or not at all (see --help)")
    }

    for arguments in ["missing", "missing slow.txt --devices 1"] {
      for count in ["0", "-1", "1000000001"] {
        expect sleepfit("{arguments} --devices {count}")
          == refusal("--devices: has to be from 1 to 1,000,000,000 (see --help)")
      }

      expect sleepfit("{arguments} --devices 1.5")
        == refusal("--devices has to be an integer (see --help)")
    }

    expect sleepfit("missing - -")
      == refusal("only one recording can be standard input (see --help)")
  })
}

// Reading the file would fail with another message.
test "a step of 0 is refused before anything is read" with scenarios {
  with_tool(() => {
    expect time_options().has("--step")
    for arguments in ["--step 0us", "missing --step 0s", "missing gaps --step=0.0ms"] {
      expect sleepfit(arguments, input: "1000\n2000\n300000\n")
        == refusal("--step: can't be 0 (see --help)")
    }
  })
}
