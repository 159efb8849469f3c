# What the Wrong Score Changed

Replays a card tournament's scorekeeping log. It shows the rounds that were really played, the
standings that were known at each draw, the matches that each wrong score affected, who was drawn
from the wrong points group, the tiebreaks that changed, and the final places.

    stet build -o tmp/wrong-score
    tmp/wrong-score examples/friday.txt

This is part of [the report](examples/friday-report.txt) on [that log](examples/friday.txt):

    Round 1, Ann Lee vs Bo:
      line 15  Ann Lee 2-1 Bo  in force at 2 draws: line 18, line 25
      line 32  Ann Lee 1-2 Bo
    It affected:
      Round 2  Ann Lee vs Gus  Ann Lee had 3 points too many
      Round 2  Bo vs Di        Bo had 3 points too few

With no file, or `-`, it reads standard input. It exits with 1 if a line can't be replayed, and says
which. It exits with 2 for bad arguments or an unreadable log, and 3 if it can't write the report.

## The log
Write one event on each line, in the order that the scorekeeper recorded them.

| Line | Meaning |
|-|-|
| `enter Ann Lee` | A player enters, even after the start, or comes back. |
| `withdraw Ann Lee` | A player leaves, and keeps their results and a place. |
| `pair 1` | Round 1 is drawn. If it was drawn before, all of its earlier tables are scrapped. |
| `amend 1` | Part of round 1 is drawn again. Only the tables of players who get a new seat are scrapped. |
| `match Ann Lee vs Bo` | A match. Matches and byes come straight after their `pair` or `amend`. |
| `bye Cy` | A bye. |
| `result 1 Ann Lee 2-1 Bo` | A score for round 1 is entered, however late. `1-1-1` has a tied game. |
| `correct 1 Ann Lee 2-0 Bo` | The score is replaced. |
| `reverse 1 Ann Lee vs Bo` | The score is turned the other way round. |
| `retract 1 Ann Lee vs Bo` | The score is taken back, and the match has none until its next `result`. |

Either player may be named first, and case doesn't matter. A word that begins with `#` starts a
comment. A name can't have the word `vs` or a score in it.

## Reading the report
A win is worth 3 points and a tied match 1. A bye is a 2-0 win with no opponent. Players on the same
points are ranked by these, in order, and share a place if they're level on all three:

- **OMW%**, the average share of the possible match points that their opponents took
- **GW%**, their own share of the possible game points, at 3 for a won game and 1 for a tied one
- **OGW%**, their opponents' average GW%

No share counts for less than a third. A `-` means that there's no score to go by.

A match or a bye is **affected** if scores that were in force at its draw, and were later corrected,
changed the points that one of its players was paired on. A player was in the **wrong points group**
if the draw had them on other points than the earlier rounds had really earned them, which a late
result can cause too. [NOTES.md](NOTES.md) has the finer rules and the open questions.

## What's proved, and what's tested
These are proved of the replayed tournament, for every log:

- Nobody has more than one surviving match or bye in a round, or plays against themselves.
- No result, correction, entry or withdrawal changes who played whom.
- A match is marked as affected only if, when it was paired, one of its players had a score in force
  from an earlier round that was later corrected. Late results alone never mark a match, and a
  score is only blamed for matches that were paired while it was wrong.
- No line changes the score that a match had at an earlier draw.
- The scorecard that a player's points come from has each of their surviving matches and byes once,
  and nothing else. A score gives 3 points to the winner and none to the loser, or 1 to each.
- A wrong points group always has a reason.

The rest is only tested: reading and refusing lines, which tables a second draw scraps, which match
a score goes to, that no affected match or wrong group is missed, adding up points, tiebreaks,
places, and printing the report. The tests compare the report with a separate plain model on
generated tournaments, and run the built program on 2,000 players and 15 rounds, which takes under a
second.
