// returns POLICY [LOG] [--today DATE] [--done N]
import cli
import io
import system
import time { Date }
import zone
import ./events
import ./policy
import ./report
import ./tracker { Tracker }

// Shows where each purchased unit stands, and what to do about it. With no LOG, reads standard
// input.
data Options {
  policy: cli.File,
  log: cli.FileOrDash?,
  today: Date?,    // the date to report on, if not the local date; a later one gives a forecast
  done: Size = 0,  // leave out instructions 1 to N, which have been carried out
}

Options is cli.Cli {
  policy as "POLICY", log as "LOG", today as "--today DATE", done as "--done N"
}

// The policy or the log has to be corrected.
data BadInput { message: Text }

// Stops at the first bad line. Skipping one, such as a scan, could charge a customer wrongly.
fn follow_log(edit tracker: Tracker, path: Path?, today: Date) {
  var line_number = 0
  io.reader_or_stdin(path).each_line(line => {
    line_number += 1
    if line.trim().is_empty() { return }
    event = events.parse(line) catch e {
      // The JSON reader is given one line at a time, so it takes each for the first.
      reason = "{e}".replace("line 1: ", "")
      fail BadInput { message: "line {line_number}: {reason}" }
    }

    // A mistyped year would otherwise close every window.
    if event.date() > today {
      fail BadInput { message: "line {line_number}: {event.date()} is after today, {today}" }
    }

    tracker.record(event) catch e { fail BadInput { message: "line {line_number}: {e}" } }
  })

  tracker.advance_to(today) catch _ { panic("no event is after today") }
}

fn local_date() -> Date { zone.local(system.time_zone()).to_local(Clock.now()).date }

fn is_in_future(date: Date) -> Bool {
  now = local_date() catch zone.UnknownZone(_) { time.date(Clock.now()) }
  date > now
}

fn make_report(options: Options) -> Text {
  source = io.read(options.policy.path())
  policy = policy.parse(source) catch e { fail BadInput { message: "policy: {e}" } }
  is_forecast = options.today is some(date) and is_in_future(date)
  var tracker = Tracker.new(policy)
  follow_log(edit tracker, options.log?.path(), options.today else local_date())

  // Staff who work from a wrong count would skip the next instructions without ever seeing them.
  given = tracker.ledger.instructions.size
  if options.done > given {
    fail BadInput {
      message: "--done is {options.done}, but the instructions only go up to {given}",
    }
  }

  report.format(tracker, options.done, is_forecast)
}

fn report_error(exit_code: u8, message: Str) -> u8 {
  io.report(exit_code, "returns: {system.unquoted_line(message)}")
}

fn main() -> u8 {
  options = cli.read<Options>("returns") catch e { return cli.report(e) }
  text = make_report(options) catch e {
    return match e {
      BadInput(bad) => report_error(1, bad.message)
      io.Error(reason) => report_error(2, "{reason}")
      zone.UnknownZone(reason) => report_error(2, "{reason}; pass --today")
    }
  }

  io.with_stdout(print => print(text)) catch e {
    return report_error(3, "the output is incomplete: {e}")
  }

  0
}
