# Notes

## Open questions
SPEC.md is a short brief. These are the choices that it left open, for the owner to confirm.

- **What does the shop's log look like?** No sample came with the spec, so the program reads a
  plain format of its own. The order of the lines is the order in which things became known.
- **How was the tournament scored?** A win is taken as 3 points and a drawn match as 1, with the
  usual card tournament tiebreaks. Other house rules could give other places.
- **What's a "reversed" result, and what's a "withdrawal"?** The log allows both readings of each:
  a score can be turned the other way round or taken back, and a player can leave.
- **Which matches count as affected?** The spec only says when one may be. A match is marked if
  the wrong scores changed the points that one of its own players was paired on. One wrong score
  can reshuffle a whole draw, but the log doesn't say how opponents were chosen, so other tables
  aren't marked.
- **Is a late result a mistake?** It isn't a corrected score, so it never marks a match as
  affected. It can still put someone in the wrong points group, which is reported separately.
- **Does a match that was scrapped by a second draw count, if it already had a result?** It
  doesn't, even if the same two players meet again. The report shows it, with its score.

## Rules that must always hold
1. Nobody has more than one surviving match or bye in a round.
2. Correcting a score never changes who played whom.
3. A match is marked as affected only if a score that was later corrected was in force when the
   match was paired.
4. The standings at a draw show what was known then. Nothing that's logged later changes them.
5. Final places count each surviving match once, at its last score, and nobody is placed below a
   player who has fewer points.
6. A log that can't be replayed is refused, with the line at fault. No line is silently skipped.
