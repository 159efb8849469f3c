// What the tests of several modules share.
import ./report
import ./tournament { Tournament, replay }

pub fn report_on(log: Str) -> Text { report.write(replay(log)) }

// Replays these lines after a first draw of three players, which ends on line 6.
pub fn after_draw_of_three(lines: Str) -> Tournament {
  replay("""
    enter Ann
    enter Bo
    enter Cy
    pair 1
    match Ann vs Bo
    bye Cy
    {lines}
    """)
}

// Replays these lines after a first draw of five players, which ends on line 9.
pub fn after_draw_of_five(lines: Str) -> Tournament {
  replay("""
    enter Ann
    enter Bo
    enter Cy
    enter Di
    enter Éd
    pair 1
    match Ann vs Bo
    match Cy vs Di
    bye Éd
    {lines}
    """)
}
