// wrong-score [LOG]
import cli
import io
import system
import ./report
import ./tournament { replay }

// Replays a card tournament's scorekeeping log, and reports what its wrong scores changed.
//
// The log has one event on each line, in the order that they were recorded:
//
//   enter Ann               a player enters, or comes back
//   withdraw Ann            a player leaves
//   disqualify Ann          a player is thrown out for good, with no place or prize
//   pair 1                  a round is drawn, or all of it is drawn again
//   amend 1                 some of its tables are drawn again
//   match Ann vs Bo         a match in the draw above
//   bye Cy                  a bye in the draw above
//   result 1 Ann 2-1 Bo     a score for round 1 is entered
//   correct 1 Ann 2-0 Bo    it's replaced
//   reverse 1 Ann vs Bo     it's turned the other way round
//   retract 1 Ann vs Bo     it's taken back
//   prizes 60 30 12.50      the prizes for places 1, 2, 3 and so on
//   award                   they're handed out, on the places as they stand
//   pay 10 Ann              a player is given more, after the award
//   reclaim 10 Ann          some is taken back from a player
data Options {
  log: cli.FileOrDash?,  // the log to read, in place of standard input
}

Options is cli.Cli { log as "LOG" }

fn main() -> u8 {
  options = cli.read<Options>("wrong-score") catch e { return cli.report(e) }
  log = (io.reader_or_stdin(options.log?.path()).read_all()) catch e {
    return io.report(2, "wrong-score: {e}")
  }

  tournament = replay(log) catch bad {
    return io.report(1, "wrong-score: line {bad.line}: {system.unquoted_line(bad.message)}")
  }

  io.with_stdout(add => add(report.write(tournament))) catch e {
    return io.report(3, "wrong-score: the report is incomplete: {e}")
  }

  0
}
