# What the Wrong Score Changed

This command helps a hobby shop to settle a disputed card tournament from its scorekeeping log.
Players are paired each round against others on similar points, so one wrong score can change who
meets whom, the final places and the prizes. The command replays the log, and reports the rounds
that were really played, the standings that were known at each draw, the matches that each wrong
score affected, the final places, and who is owed what.

## A first dispute
Copy the scorekeeper's notes into a text file, with one event on each line, in the order that they
were recorded. Leave the mistakes in, since they're what the report is about. In this log,
[examples/short.txt](examples/short.txt), a score is entered the wrong way round, and nobody notices
until round 2 has been played:

    enter Ann
    enter Bo
    enter Cy
    enter Di
    pair 1
    match Ann vs Bo
    match Cy vs Di
    result 1 Ann 2-0 Bo  # Bo really won this.
    result 1 Cy 2-1 Di
    pair 2
    match Ann vs Cy
    match Bo vs Di
    result 2 Cy 2-0 Ann
    result 2 Bo 2-1 Di
    reverse 1 Ann vs Bo  # The mistake is found.

From the top of this project, build the command and run it on the log:

    stet build -o tmp/wrong-score
    tmp/wrong-score examples/short.txt

The second command prints this report:

    Round 1
    =======
    Paired at line 5, with everyone on 0 points.

    Played:
      Ann 0-2 Bo  corrected at line 15
      Cy 2-1 Di

    Round 2
    =======
    Paired at line 10, on these standings:
      Place  Player  Points    OMW%     GW%    OGW%
          1  Ann          3   33.33  100.00   33.33
          2  Cy           3   33.33   66.67   33.33
          3  Bo           0  100.00   33.33  100.00
          4  Di           0  100.00   33.33   66.67

    Played:
      Ann 0-2 Cy  AFFECTED
      Bo 2-1 Di   AFFECTED

    Corrected scores
    ================
    Round 1, Ann vs Bo:
      line 8   Ann 2-0 Bo  in force at 1 draw: line 10
      line 15  Ann 0-2 Bo
    It affected:
      Round 2  Ann vs Cy  Ann had 3 points too many
      Round 2  Bo vs Di   Bo had 3 points too few

    Wrong points groups
    ===================
      Round  Match      Paired on  Really on  Why
          2  Ann vs Cy  3 vs 3     0 vs 3     Ann's round 1 score was wrong
          2  Bo vs Di   0 vs 0     3 vs 0     Bo's round 1 score was wrong

    Changed places and tiebreaks
    ============================
    With each score as it was first entered -> as it was corrected:
       Place  Player  Points             OMW%             GW%            OGW%
      3 -> 1  Bo      3 -> 6   41.67 -> 33.33  40.00 -> 80.00  41.67 -> 33.33
           1  Cy           6   41.67 -> 33.33           80.00  41.67 -> 33.33
      2 -> 3  Ann     3 -> 0  75.00 -> 100.00  50.00 -> 33.33  60.00 -> 80.00
      4 -> 3  Di           0  75.00 -> 100.00           33.33  60.00 -> 80.00

    Final places
    ============
      Place  Player  Points    OMW%    GW%   OGW%
          1  Bo           6   33.33  80.00  33.33
          1  Cy           6   33.33  80.00  33.33
          3  Ann          0  100.00  33.33  80.00
          3  Di           0  100.00  33.33  80.00

Start with Corrected scores. The wrong score from line 8 was still in force when round 2 was drawn,
so Ann was paired as a winner and Bo as a loser, and both of their matches are marked AFFECTED.
Those matches still count as they were played. With the score put right, Bo shares first place with
Cy.

[examples/friday.txt](examples/friday.txt) is a longer log, with late results, a withdrawal and a
round that was paired twice. Its report is [examples/friday-report.txt](examples/friday-report.txt).

## Writing the log
A log can have these lines. A **table** is a match or a bye, and a **draw** is a `pair` or `amend`
line with the tables below it. A table **survives** unless a later draw **scraps** it.

| Line | Meaning |
|-|-|
| `enter Ann Lee` | A player enters, even after the start, or comes back. |
| `withdraw Ann Lee` | A player leaves, and keeps their results and a place. |
| `disqualify Ann Lee` | A player is thrown out for good, even if they had withdrawn. They keep their results, but have no place and are due no prize. |
| `pair 1` | Round 1 is drawn. If it was drawn before, its earlier tables are scrapped, except for matches that stand. |
| `amend 1` | Part of round 1 is drawn again. Only the tables of players who get a new seat are scrapped, except for matches that stand. |
| `match Ann Lee vs Bo` | A match. Matches and byes come straight after their `pair` or `amend`. |
| `bye Cy` | A bye. |
| `result 1 Ann Lee 2-1 Bo` | A score for round 1 is entered, however late. `1-1-1` has a tied game. |
| `correct 1 Ann Lee 2-0 Bo` | The score is replaced. |
| `reverse 1 Ann Lee vs Bo` | The score is turned the other way round. |
| `retract 1 Ann Lee vs Bo` | The score is taken back, and the match has none until its next `result`. |
| `prizes 60 30 12.50` | The prizes for places 1, 2, 3 and so on, in place of any earlier list. Further places get 0. |
| `award` | The list in force is handed out, on the final places that the log would give if it ended here. It can come once, after the first `pair`, and play can go on. |
| `pay 10 Ann Lee` | After the award, a player is given more, even if it's too much. |
| `reclaim 10 Ann Lee` | After the award, some is taken back, up to all that the player holds. |

Either player may be named first, and case doesn't matter. A `#` that's a word by itself starts a
comment. If a line can't be replayed, the command prints no report, and says which line is at fault.

A surviving match **stands** if it has a score at a `pair` or `amend` line, and that draw seats its
two players together again. It keeps its score, and is still judged by the draw that first paired
it. Byes and matches with no score are drawn anew, so to have a match replayed, retract its score
before the draw.

Write the whole prize list on one line, before the `award`, with no space inside an amount. A second
`prizes` line replaces the first, an award with no list hands out nothing, and `1 000` is two
prizes.

## Reading the report
A win is worth 3 points and a tied match 1. A bye is a 2-0 win with no opponent. Players on the same
points are ranked by these, in order, and share a place if they're level on all three:

- **OMW%**, the average share of the possible match points that their opponents took
- **GW%**, their own share of the possible game points, at 3 for a won game and 1 for a tied one
- **OGW%**, their opponents' average GW%

No share counts for less than a third. A `-` means that there's no score to go by.

**Each round** shows the standings that were known at each of its draws, the tables that survive,
those that were scrapped, and anyone who was left without a match or a bye. A table is marked
**AFFECTED** if scores that were in force at its draw, and were later corrected, changed the points
that one of its players was paired on.

**Corrected scores** has the history of each score that was changed or retracted, and the tables
that it affected. A match's last score is taken as the true one.

**Wrong points groups** lists the tables where the draw had a player on other points than the
earlier rounds had really earned them. That can also happen if a result was late, or had been
retracted at the time. Being paired up or down on the right points doesn't count.

**Changed places and tiebreaks** compares the final places with those that the same matches would
have given if no score had been corrected.

**Final places** counts each surviving table at its last score. A match with no score counts for
nothing, and the places are then called provisional. Two lists follow, each only if it has rows. One
has the scores that don't count because their matches were scrapped, each with the line of the draw
that scrapped it. The other has the players whom each round left without a match or a bye.

**Prizes** ends the report if the log has `prizes` or `award`. It begins with each prize list as it
was read, and says if the award came before any. After an award, it compares the standings then with
the final ones, and lists the tables that have counted differently since, with a `-` where one
didn't count. Its accounts show what each player was **awarded**, what they **hold** after payments
and reclaims, what they're **due** on the final places and the last prize list, and so what they owe
or are owed.

Players who share a place pool the prizes of the places that they cover, so three in 2nd pool the
2nd, 3rd and 4th. Each gets the same, rounded down to 0.01. The odd cents, and the prizes for places
that nobody reached, are **left over**.

A **disqualified** player has `-` for a place, and the others are placed among themselves. The
disqualified are listed last, in the order that they first entered, and their matches still count
for their opponents.

## Limits
Check these before you settle a dispute by the report.

- Someone who entered but never played still has a place, and can be due a prize.
- A tie that's written `0-0` adds no games to GW%, unlike one that's written `0-0-3`. So how a tie
  is written can move a place.
- Names that only look alike are two players, as with `O'Brien` and `O’Brien`, which has a curly
  apostrophe.
- If a second draw pairs the same two players before their slip is entered, the slip goes to the new
  match, which is judged by that draw. So a wrong score that was put right between the two draws
  isn't blamed for it.
- "Affected" goes by points alone, so a wrong score that only moved a tiebreak affects no match. It
  also leaves out scrapped byes, and scrapped matches that never had a result.
- No line undoes a `disqualify`. The only way to undo one is to edit the log.
- A repeated `reverse` undoes itself, and a repeated `pay` counts twice.
- Changed places are measured from each score's first entry, however briefly it stood.

## Fine points
[NOTES.md](NOTES.md) has the rules that are finer still.

### Corrected scores
Under a corrected score, "3 points too many" is that score's share alone. A total that was wrong is
under Wrong points groups.

A corrected score also lists the scrapped matches that it affected, if they ever had a result, each
with `scrapped at line N`. Only surviving tables are marked AFFECTED or listed under Wrong points
groups. A scrapped match whose own score was changed or retracted has its history under Corrected
scores too, with nothing on what it affected, since no later round was drawn on it.

### Names, comments and amounts
A line whose first word begins with `#` is a comment. Anywhere else, only a `#` that's a word by
itself starts one, so `Sam #1` and `Sam #2` are two players. A name can't have the word `vs` or a
score in it. An amount is digits, optionally with a point and one or two more, from 0 to 1000000.

Two names are the same player's if they differ only in case, in the amount of space between words,
in how an accent was typed, or in invisible characters. That has limits. A space between words
counts, so `Mary Ann` isn't `MaryAnn`. A Braille blank (U+2800) isn't invisible. `ı` isn't `I`, and
`İ` isn't `i`. But `ß` is `ss`, so `Weiß` is `Weiss`.

A pasted name is read and printed without the characters that set the direction of text: U+061C,
U+200E, U+200F, U+202A to U+202E, and U+2066 to U+2069. Outside a name or a comment, they're refused
as control characters.

### Input and exit codes
With no file, or with `-`, the command reads standard input. It exits with 1 if a line can't be
replayed, with 2 for bad arguments or an unreadable log, and with 3 if it can't write the report. If
the report's reader goes away, as `head` does, it exits with 141.

## What's proved, and what's tested
The statements under the next six headings are proved for every log. The proofs start from the
events that were read, and end at the values that the report is printed from, so reading the words
and printing the report are only tested. The rules' numbers are those in [NOTES.md](NOTES.md). To
check it all, run `stet prove --thorough` and then `stet test --thorough --scripts`.

### Replaying the log
- **Rule 6.** Every line is read in turn, and every event that's found is applied, or else the log
  is refused with the number of the line at fault. Nothing else changes the tournament. An event is
  refused exactly when the rules in [src/event_rules.stet](src/event_rules.stet) don't allow it.

### Who played whom
- **Rule 1.** Nobody has more than one surviving table in a round, or plays against themselves. A
  table seats the players that its line names. Pairing a round again scraps all of its tables, and
  an amendment scraps just those of the players whom it seats. Neither scraps a match that stands.
- **Rule 2.** No result, correction, entry, withdrawal or disqualification changes who played whom.
  A score goes to just the match that it names, with its first number for whoever is named first. If
  the two were paired twice in that round, it goes to the later match.
- **Rule 7.** A match stands exactly when it was surviving with a score, and a new draw lists its
  two players together again. It keeps its scores, its position, the order of its names and the draw
  that it's judged by. Listing it changes no other table, and the rest of that draw can't scrap it.

### Standings and final places
- **Rule 4.** The standings at a draw go by the players and scores as they stood at its line, and
  count only earlier rounds. No later line changes them.
- **Rule 5.** Final places list each player once, with the points from their surviving tables at the
  last scores: 3 for a win or a bye, and 1 for a tie. There and at each draw, a player's place is
  one more than the number of placed players who are ahead on points or tiebreaks. So nobody is
  placed below or level with a player who has fewer points.
- **Rule 8.** Every match that ends with a score either counts in the final places or is in the list
  of scrapped scores. That list has nothing else, so a scrapped bye isn't in it.

### Wrong scores
- **Rule 3.** A table is marked as affected exactly when wrong scores from earlier rounds changed
  the points that one of its players was paired on. A wrong score is one that was in force at that
  draw, and was corrected later. Each is blamed for just the tables where it changed one of its own
  players' points, from among those that survive and the scrapped matches that ever had a result. So
  it's only blamed for what was paired while it was in force. Wrong scores that cancel out for a
  player don't count.
- A player at a table was in the wrong points group exactly when their points from earlier rounds
  were different at its draw than at the end. The reasons given are just their miscounted matches,
  each rightly called a wrong score, a late result or a retracted score.
- **Rule 14.** Every score that was ever entered is either its match's last, which rule 8 covers, or
  on a match in the list of corrected ones. That list has just the matches whose score was changed
  or retracted, even if they were scrapped. That each score is then printed is only tested.

### Prizes
- **Rule 9.** Players in the same place are each due an equal share of the prizes that it covers on
  the last list, rounded down to 0.01. The amounts due and what's left over add up to that list
  exactly, and none is negative. That the places used for this are the final ones is only tested.
- **Rule 10.** An award shares the prizes out as in rule 9, on the places and the list as they stood
  at its line. No later line changes those standings, or what it gave anyone. A player holds what
  they were awarded, plus what they were paid, less what was reclaimed, and never less than 0.
- **Rule 11.** `prizes`, `award`, `pay` and `reclaim` change no player, match or score, and so no
  final place.
- A table is listed as counted differently exactly when it counted for one thing at the award and
  for another at the end.
- Every prize list is kept, in order and with its line, and the last is the one in force.

### Disqualification
- **Rule 12.** In the final places, and at each draw, the players with no place are exactly those
  who had been disqualified by then. They come last, in the order that they first entered, and leave
  no gap. They're due nothing, share in no prize, and get nothing from a later award. No line undoes
  a disqualification.
- **Rule 13.** `disqualify` changes no match or score, and so nobody's final points or tiebreaks.

### What is only tested
These are tested, but not proved:

- That the program finishes without a crash.
- Reading a line: which event, score or amount it stands for, whether it's blank or a comment, which
  spellings are the same name, and where a direction mark is passed over.
- The values of OMW%, GW% and OGW%. The proofs rank by them, whatever they are, so any place or
  prize that a tiebreak decides rests on these tests.
- For rules 7, 11 and 13, that whole reports agree with and without the lines in question.
- That the report shows the proved values under the right names and headings, and lists each row
  once and in order. That includes which matches appear under Corrected scores and Wrong points
  groups, and who has a row under Accounts.
- The remarks, a score's history, who was left out, whether the places are provisional, and the
  "was -> now" comparisons of places and tiebreaks.
- Whether the award is said to have come before any prize list.
- What each player owes or is owed, and the shop's totals.

The tests compare the report with a separate plain model on generated tournaments, and run the built
program on 2,000 players and 15 rounds, which takes about a second, or a few if every score was
corrected. The time grows with the square of the number of players.
