# What the Wrong Score Changed

Replays a card tournament's scorekeeping log. It shows the rounds that were really played, the
standings that were known at each draw, the matches that each wrong score affected, who was drawn
from the wrong points group, the tiebreaks that changed, the final places, and who is owed what in
prizes.

    stet build -o tmp/wrong-score
    tmp/wrong-score examples/friday.txt

This is part of [the report](examples/friday-report.txt) on [that log](examples/friday.txt):

    Round 1, Ann Lee vs Bo:
      line 15  Ann Lee 2-1 Bo  in force at 2 draws: line 18, line 25
      line 32  Ann Lee 1-2 Bo
    It affected:
      Round 2  Ann Lee vs Gus  Ann Lee had 3 points too many
      Round 2  Bo vs Di        Bo had 3 points too few

With no file, or `-`, it reads standard input. It exits with 1 if a line can't be replayed, and says
which. It exits with 2 for bad arguments or an unreadable log, and 3 if it can't write the report.
If the report's reader goes away, as `head` does, it exits with 141.

## The log
Write one event on each line, in the order that the scorekeeper recorded them.

| Line | Meaning |
|-|-|
| `enter Ann Lee` | A player enters, even after the start, or comes back. |
| `withdraw Ann Lee` | A player leaves, and keeps their results and a place. |
| `disqualify Ann Lee` | A player is thrown out for good, even if they had withdrawn. They keep their results, but have no place and are due no prize. |
| `pair 1` | Round 1 is drawn. If it was drawn before, its earlier tables are scrapped, except for matches that stand. |
| `amend 1` | Part of round 1 is drawn again. Only the tables of players who get a new seat are scrapped, except for matches that stand. |
| `match Ann Lee vs Bo` | A match. Matches and byes come straight after their `pair` or `amend`. |
| `bye Cy` | A bye. |
| `result 1 Ann Lee 2-1 Bo` | A score for round 1 is entered, however late. `1-1-1` has a tied game. |
| `correct 1 Ann Lee 2-0 Bo` | The score is replaced. |
| `reverse 1 Ann Lee vs Bo` | The score is turned the other way round. |
| `retract 1 Ann Lee vs Bo` | The score is taken back, and the match has none until its next `result`. |
| `prizes 60 30 12.50` | The prizes for places 1, 2, 3 and so on, in place of any earlier list. Further places get 0. |
| `award` | The list in force is handed out, on the final places that the log would give if it ended here. It can come once, after the first `pair`, and play can go on. |
| `pay 10 Ann Lee` | After the award, a player is given more, even if it's too much. |
| `reclaim 10 Ann Lee` | After the award, some is taken back, up to all that the player holds. |

A surviving match **stands** if it has a score at a `pair` or `amend` line, and that draw seats its
two players together again. It keeps its score, and is still judged by the draw that first paired
it. Byes and matches with no score are drawn anew, so to have a match replayed, retract its score
before the draw.

Either player may be named first, and case doesn't matter. A line whose first word begins with `#`
is a comment. Anywhere else, only a `#` that's a word by itself starts one, so `Sam #1` and `Sam #2`
are two players. A name can't have the word `vs` or a score in it. An amount is digits,
optionally with a point and one or two more, from 0 to 1000000.

Two names are the same player's if they differ only in case, in the amount of space between words,
in how an accent was typed, or in invisible characters. That has limits. A space between words
counts, so `Mary Ann` isn't `MaryAnn`. A Braille blank (U+2800) isn't invisible. `ı` isn't `I`, and
`İ` isn't `i`. But `ß` is `ss`, so `Weiß` is `Weiss`.

A pasted name is read and printed without the characters that set the direction of text: U+061C,
U+200E, U+200F, U+202A to U+202E, and U+2066 to U+2069. Outside a name or a comment, they're refused
as control characters.

Write the whole prize list on one line, before the `award`, with no space inside an amount. A second
`prizes` line replaces the first, an award with no list hands out nothing, and `1 000` is two
prizes.

## Reading the report
A win is worth 3 points and a tied match 1. A bye is a 2-0 win with no opponent. Players on the same
points are ranked by these, in order, and share a place if they're level on all three:

- **OMW%**, the average share of the possible match points that their opponents took
- **GW%**, their own share of the possible game points, at 3 for a won game and 1 for a tied one
- **OGW%**, their opponents' average GW%

No share counts for less than a third. A `-` means that there's no score to go by.

A **disqualified** player has `-` for a place, and the others are placed among themselves. The
disqualified are listed last, in the order that they first entered, and their matches still count
for their opponents.

A match or a bye is **affected** if scores that were in force at its draw, and were later corrected,
changed the points that one of its players was paired on. A player was in the **wrong points group**
if the draw had them on other points than the earlier rounds had really earned them, which can also
happen if a result was late, or had been retracted at the time. Under a corrected score, "3 points
too many" is that score's share alone, and a total that was wrong is under Wrong points groups.

A corrected score also lists the scrapped matches that it affected, if they ever had a result, each
with `scrapped at line N`. Only surviving tables are marked AFFECTED or listed under Wrong points
groups. A scrapped match whose own score was changed or retracted has its history under Corrected
scores too, with nothing on what it affected, since no later round was drawn on it.

Final places ends with two lists, each only if it has rows. One has the scores that don't count
because their matches were scrapped, each with the line of the draw that scrapped it. The other has
the players whom each round left without a match or a bye.

If the log has `prizes` or `award`, the report ends with **Prizes**. That begins with each prize
list as it was read, and says if the award came before any. After an award, it compares the
standings then with the final ones, and lists the matches and byes that have counted differently
since, with a `-` where one didn't count. Its accounts show what each player was **awarded**, what
they **hold** after payments and reclaims, what they're **due** on the final places and the last
prize list, and so what they owe or are owed.

Players who share a place pool the prizes of the places that they cover, so three in 2nd pool the
2nd, 3rd and 4th. Each gets the same, rounded down to 0.01. The odd cents, and the prizes for places
that nobody reached, are **left over**.

[NOTES.md](NOTES.md) has the finer rules.

## What's proved, and what's tested
The rules below are proved for every log. The proofs start from the events that were read, and end
at the values that the report is printed from, so reading the words and printing the report are only
tested. The numbers match the rules in [NOTES.md](NOTES.md). A table is a match or a bye, and it
survives unless a later draw scraps it.

1. Nobody has more than one surviving table in a round, or plays against themselves. A table seats
   the players that its line names. Pairing a round again scraps all of its tables, and an amendment
   scraps just those of the players whom it seats. Neither scraps a match that stands.
2. No result, correction, entry, withdrawal or disqualification changes who played whom. A score
   goes to just the match that it names, with its first number for whoever is named first. If the
   two were paired twice in that round, it goes to the later match.
3. A table is marked as affected exactly when wrong scores from earlier rounds changed the points
   that one of its players was paired on. A wrong score is one that was in force at that draw, and
   was corrected later. Each is blamed for just the tables where it changed one of its own players'
   points, from among those that survive and the scrapped matches that ever had a result. So it's
   only blamed for what was paired while it was in force. Wrong scores that cancel out for a player
   don't count.
4. The standings at a draw go by the players and scores as they stood at its line, and count only
   earlier rounds. No later line changes them.
5. Final places list each player once, with the points from their surviving tables at the last
   scores: 3 for a win or a bye, and 1 for a tie. There and at each draw, a player's place is one
   more than the number of placed players who are ahead on points or tiebreaks. So nobody is placed
   below or level with a player who has fewer points.
6. Every line is read in turn, and every event that's found is applied, or else the log is refused
   with the number of the line at fault. Nothing else changes the tournament. An event is refused
   exactly when the rules in [src/event_rules.stet](src/event_rules.stet) don't allow it.
7. A match stands exactly when it was surviving with a score, and a new draw lists its two players
   together again. It keeps its scores, its position, the order of its names and the draw that it's
   judged by. Listing it changes no other table, and the rest of that draw can't scrap it.
8. Every match that ends with a score either counts in the final places or is in the list of
   scrapped scores. That list has nothing else, so a scrapped bye isn't in it.
9. Players in the same place are each due an equal share of the prizes that it covers on the last
   list, rounded down to 0.01. The amounts due and what's left over add up to that list exactly, and
   none is negative. That the places used for this are the final ones is only tested.
10. An award shares the prizes out as in 9, on the places and the list as they stood at its line. No
    later line changes those standings, or what it gave anyone. A player holds what they were
    awarded, plus what they were paid, less what was reclaimed, and never less than 0.
11. `prizes`, `award`, `pay` and `reclaim` change no player, match or score, and so no final place.
12. In the final places, and at each draw, the players with no place are exactly those who had been
    disqualified by then. They come last, in the order that they first entered, and leave no gap.
    They're due nothing, share in no prize, and get nothing from a later award. No line undoes a
    disqualification.
13. `disqualify` changes no match or score, and so nobody's final points or tiebreaks.
14. Every score that was ever entered is either its match's last, which 8 covers, or on a match in
    the list of corrected ones. That list has just the matches whose score was changed or retracted,
    even if they were scrapped. That each score is then printed is only tested.

Three more are proved:

- A player at a table was in the wrong points group exactly when their points from earlier rounds
  were different at its draw than at the end. The reasons given are just their miscounted matches,
  each rightly called a wrong score, a late result or a retracted score.
- A table is listed as counted differently exactly when it counted for one thing at the award and
  for another at the end.
- Every prize list is kept, in order and with its line, and the last is the one in force.

These are only tested:

- That the program finishes without a crash.
- Reading a line: which event, score or amount it stands for, whether it's blank or a comment, which
  spellings are the same name, and where a direction mark is passed over.
- The values of OMW%, GW% and OGW%. The proofs rank by them, whatever they are, so any place or
  prize that a tiebreak decides rests on these tests.
- For 7, 11 and 13, that whole reports agree with and without the lines in question.
- That the report shows the proved values under the right names and headings, and lists each row
  once and in order. That includes which matches appear under Corrected scores and Wrong points
  groups, and who has a row under Accounts.
- The remarks, a score's history, who was left out, whether the places are provisional, and the
  "was -> now" comparisons of places and tiebreaks.
- Whether the award is said to have come before any prize list.
- What each player owes or is owed, and the shop's totals.

The tests compare the report with a separate plain model on generated tournaments, and run the built
program on 2,000 players and 15 rounds, which takes about a second, or a few if every score was
corrected. The time grows with the square of the number of players.
