// How a run ends: its last messages, and its exit code.
import io
import ./input_error { InputError }
import ./messages { say }
import ./old_files { Mismatch }
import ./options { Format }
import ./out_folder { BadFolder, OutputError }
import ./output { LostPart, Output }
import ./refusal { Refusal }

pub table Exit | code: u8 {
  success      | 0
  set_aside    | 1
  refused      | 2
  bad_input    | 3
  bad_output   | 4
}

// If `work` fails, this tells the user why, and fails with the Exit for that. No failure gets its
// exit code anywhere else.
pub inline fn report_failure<T>(
  work: fn() -> T fails Refusal | BadFolder | Mismatch | InputError | OutputError | LostPart | io.Error,
) -> T {
  work() catch e {
    fail match e {
      Refusal(refusal) => report(:refused, refusal.message)
      BadFolder(reason) => report(:refused, "{reason}")
      Mismatch(mismatch) => report(:refused, "can't resume: {mismatch}")
      InputError(cause) => report(:bad_input, "{cause}")
      OutputError(cause) => report(:bad_output, "{cause}")
      LostPart(lost) => report(:bad_output, "{lost.cause}")
      io.Error(cause) => report(:bad_output, "{OutputError.unwritable(cause)}")
    }
  }
}

// Says how far a run got, once its failure has been reported.
pub fn report_early_stop(output: Output) {
  if output.has_matched() {
    say("stopped early, after {output.summary()}")
  } else {
    // The counts would leave out the old files that are still to be matched.
    say("stopped early, while matching the old files, so nothing new was saved")
  }
}

// Sums up a run that has split the whole export.
pub fn report_finish(output: Output, format: Format) -> Exit {
  if format is :csv and output.part_count + output.set_aside_count == 0 {
    say("the export has only a header, so it may have been cut short or not be CSV")
  }

  report(if output.set_aside_count > 0 { :set_aside } else { :success }, output.summary())
}

fn report(exit: Exit, message: LogLine) -> Exit {
  say(message)
  exit
}
