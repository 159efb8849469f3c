# What the Wrong Score Changed

Replays a card tournament's scorekeeping log. It shows the rounds that were really played, the
standings that were known at each draw, the matches that each wrong score affected, who was drawn
from the wrong points group, the tiebreaks that changed, the final places, and who is owed what in
prizes.

    stet build -o tmp/wrong-score
    tmp/wrong-score examples/friday.txt

This is part of [the report](examples/friday-report.txt) on [that log](examples/friday.txt):

    Round 1, Ann Lee vs Bo:
      line 15  Ann Lee 2-1 Bo  in force at 2 draws: line 18, line 25
      line 32  Ann Lee 1-2 Bo
    It affected:
      Round 2  Ann Lee vs Gus  Ann Lee had 3 points too many
      Round 2  Bo vs Di        Bo had 3 points too few

With no file, or `-`, it reads standard input. It exits with 1 if a line can't be replayed, and says
which. It exits with 2 for bad arguments or an unreadable log, and 3 if it can't write the report.
If the report's reader goes away, as `head` does, it exits with 141.

## The log
Write one event on each line, in the order that the scorekeeper recorded them.

| Line | Meaning |
|-|-|
| `enter Ann Lee` | A player enters, even after the start, or comes back. |
| `withdraw Ann Lee` | A player leaves, and keeps their results and a place. |
| `disqualify Ann Lee` | A player is thrown out for good, even if they had withdrawn. They keep their results, but have no place and are due no prize. |
| `pair 1` | Round 1 is drawn. If it was drawn before, its earlier tables are scrapped, except for matches that stand. |
| `amend 1` | Part of round 1 is drawn again. Only the tables of players who get a new seat are scrapped, except for matches that stand. |
| `match Ann Lee vs Bo` | A match. Matches and byes come straight after their `pair` or `amend`. |
| `bye Cy` | A bye. |
| `result 1 Ann Lee 2-1 Bo` | A score for round 1 is entered, however late. `1-1-1` has a tied game. |
| `correct 1 Ann Lee 2-0 Bo` | The score is replaced. |
| `reverse 1 Ann Lee vs Bo` | The score is turned the other way round. |
| `retract 1 Ann Lee vs Bo` | The score is taken back, and the match has none until its next `result`. |
| `prizes 60 30 12.50` | The prizes for places 1, 2, 3 and so on, in place of any earlier list. Further places get 0. |
| `award` | The list in force is handed out, on the final places that the log would give if it ended here. It can come once, after the first `pair`, and play can go on. |
| `pay 10 Ann Lee` | After the award, a player is given more, even if it's too much. |
| `reclaim 10 Ann Lee` | After the award, some is taken back, up to all that the player holds. |

A surviving match **stands** if it has a score at a `pair` or `amend` line, and that draw seats its
two players together again. It keeps its score, and is still judged by the draw that first paired
it. Byes and matches with no score are drawn anew, so to have a match replayed, retract its score
before the draw.

Either player may be named first, and case doesn't matter. A line whose first word begins with `#`
is a comment. Anywhere else, only a `#` that's a word by itself starts one, so `Sam #1` and `Sam #2`
are two players. A name can't have the word `vs` or a score in it. An amount is digits,
optionally with a point and one or two more, from 0 to 1000000.

## Reading the report
A win is worth 3 points and a tied match 1. A bye is a 2-0 win with no opponent. Players on the same
points are ranked by these, in order, and share a place if they're level on all three:

- **OMW%**, the average share of the possible match points that their opponents took
- **GW%**, their own share of the possible game points, at 3 for a won game and 1 for a tied one
- **OGW%**, their opponents' average GW%

No share counts for less than a third. A `-` means that there's no score to go by.

A **disqualified** player has `-` for a place, and the others are placed among themselves. The
disqualified are listed last, in the order that they first entered, and their matches still count
for their opponents.

A match or a bye is **affected** if scores that were in force at its draw, and were later corrected,
changed the points that one of its players was paired on. A player was in the **wrong points group**
if the draw had them on other points than the earlier rounds had really earned them, which can also
happen if a result was late, or had been retracted at the time. Under a corrected score, "3 points
too many" is that score's share alone, and a total that was wrong is under Wrong points groups.

Final places ends with a list of the scores that don't count because their matches were scrapped, if
there are any, each with the line of the draw that scrapped it.

If the log has `prizes` or `award`, the report ends with **Prizes**. After an award, that compares
the standings then with the final ones, and lists the matches and byes that have counted differently
since, with a `-` where one didn't count. Its accounts show what each player was **awarded**, what
they **hold** after payments and reclaims, what they're **due** on the final places and the last
prize list, and so what they owe or are owed.

Players who share a place pool the prizes of the places that they cover, so three in 2nd pool the
2nd, 3rd and 4th. Each gets the same, rounded down to 0.01. The odd cents, and the prizes for places
that nobody reached, are **left over**.

[NOTES.md](NOTES.md) has the finer rules.

## What's proved, and what's tested
These are proved for every log, of the values that the report is printed from. The numbers are those
of the rules in [NOTES.md](NOTES.md).

1. Nobody has more than one surviving match or bye in a round, or plays against themselves. A match
   or a bye seats the players that it names. Pairing a round again scraps all of its tables, and an
   amendment scraps just those of the players whom it seats, except for the matches that stand.
2. No result, correction, entry, withdrawal or disqualification changes who played whom. A score
   goes to the named players' match in the named round, from the side of whoever is named first, and
   to no other match. If they were paired twice, it goes to the later match, and never past a
   surviving one.
3. A match or a bye is marked as affected exactly when earlier rounds' scores that were in force at
   its draw, and were later corrected, together changed the points of one of its players. A score
   is blamed for exactly those later rounds' matches that one of its own players took wrong points
   from it into, unless that player's wrong scores cancelled out.
4. A draw goes by the players and the scores as they stood at its line, and its standings count
   only earlier rounds. No later line changes its players, their points, tiebreaks or places.
5. Final places list each player once, on the sum of their surviving matches and byes at their last
   scores: 3 points for a win or a bye, and 1 for a tie. There and at each draw, a place is one more
   than the number of players who have a place and are ahead on points or tiebreaks, so nobody is
   placed below or level with a player who has fewer points.
6. Every line is read whole and in its turn, every event that's found in one is applied under that
   line's number, and nothing else changes the tournament. Otherwise the log is refused, with the
   number of the line at fault. An event is refused exactly when the rules don't allow it, which
   [src/event_rules.stet](src/event_rules.stet) spells out.
7. A match stands exactly when it was surviving with a score at a draw that lists its two players
   again. Listing it changes no other table, and it survives the rest of that draw with the same
   scores, position, order of names and first draw. Points and marks are worked out from those, as
   in 3 and 5. That two whole reports agree on them, with and without such a draw, is only tested.
8. Every match that ends with a score either survives, and so counts as in 5, or is in the list of
   scrapped scores. That list has nothing else.
9. Each player who has a place is due an equal share, rounded down to 0.01, of the last list's
   prizes for the places that it covers. The amounts due and what's left over add up to that list
   exactly, and none of them is negative.
10. An award goes by the final places and the prize list as they stood at its line, and gives each
    player their share, as in 9. No later line changes those standings, or what it gave anyone. A
    player holds that, plus what they were paid, less what was reclaimed, and never less than 0.
11. `prizes`, `award`, `pay` and `reclaim` change no player, match or score, and the final places go
    by those alone. That the other sections are the same with and without them is only tested.
12. In the final places, and at each draw, the players with no place are exactly those who had been
    disqualified by then. They come last, in the order that they first entered, and leave no gap.
    They're due nothing, are in no pool, and get nothing from a later award. No line undoes a
    disqualification.
13. `disqualify` changes no match or score, and the same matches and scores give everyone the same
    final points and tiebreaks, whoever is disqualified. That two whole reports agree on them, at
    each draw and at the end, with and without those lines, is only tested.

A player is in the wrong points group exactly when their points from earlier rounds were different
at the draw than at the end. There's always a reason, and the reasons are just the miscounted
matches, each rightly called a wrong score, a late result or a retracted score.

A match or a bye is listed as counted differently exactly when the score that it counted for at the
award, if any, isn't the one that it counts for at the end.

The proofs don't say that the program finishes without a crash. That's only tested, as are these:

- Which event a line's text stands for, or that it's blank or a comment, which amount a word stands
  for, and which spellings are the same name.
- The values of OMW%, GW% and OGW%. The proofs rank by them, whatever they are.
- That a score's affected matches, the scrapped scores, and the tables that counted differently are
  listed once each and in order.
- The printed report: that it shows the proved values under the right names and headings, and all
  that it works out itself, which is the remarks, a score's history, who was left out, the changed
  places and tiebreaks, and whether the places are provisional.
- The rest of Prizes: that the accounts are settled on the final places, the comparison with the
  award's standings, who has a row under Accounts, what each owes or is owed, and the shop's totals.

The tests compare the report with a separate plain model on generated tournaments, and run the built
program on 2,000 players and 15 rounds, which takes about a second, or a few if every score was
corrected. The time grows with the square of the number of players.
