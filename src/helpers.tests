// What the tests of several modules share.
import ./report
import ./tournament { replay }

pub fn report_on(log: Str) -> Text { report.write(replay(log)) }
