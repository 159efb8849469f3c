# Notes

## Open questions
None.

## Rules that must always hold
1. Nobody has more than one surviving match or bye in a round.
2. Correcting a score never changes who played whom.
3. A match is marked as affected only if a score that was later corrected was in force when the
   match was paired. A score is blamed only for matches that were paired while it was in force.
4. The standings at a draw show what was known then. Nothing that's logged later changes them.
5. Final places count each surviving match once, at its last score, and nobody is placed below a
   player who has fewer points. A disqualified player is listed last, but isn't placed.
6. A log that can't be replayed is refused, with the line at fault. No line is silently skipped.
7. Listing a scored match again in the next draw of its round never changes anyone's points, or
   whether that match is affected.
8. Every match's last score either counts in the final places or is listed beneath them.
9. The amounts due and what's left over add up to the prize list exactly, and players who share a
   place are due the same.
10. Nothing that's logged after the award changes the standings that it went by, or what it gave
    anyone.
11. Prizes and payments never change anyone's points or place.
12. A disqualified player has no final place and is due no prize, and the other places leave no gap
    for them.
13. Disqualifying someone never changes anyone's points or tiebreaks.
14. Every score that was ever entered appears somewhere in the report.

## Other rules
- Rounds are paired in order from 1, and only the latest can be paired again or amended. A draw may
  have no tables, since a round can be called off.
- A draw that seats someone twice is refused. One that seats a withdrawn or disqualified player, or
  leaves out an active one, is accepted as what happened, and the report points it out unless a
  later draw mends it. Only a seat mends being left out, even if the player has gone since. Being
  left out earns no bye or forfeit, and doesn't make the places provisional.
- A match that stands is shown once, with the remark `paired at line N` for the draw that first
  paired it. Its other remarks go by that draw too, so a later disqualification adds none. It can
  stand through several draws, and each of them counts as seating its players.
- A match that an earlier draw scrapped never comes back. A slip for it is accepted and counts for
  nothing, but the match has then had a result, so a wrong score can be blamed for it.
- Repeating the score that's in force changes nothing. A second `result` with another score is
  refused, and so is changing a score that isn't there, or entering or withdrawing twice in a row.
- A match with as many games won as lost is tied, so there's no double loss. Tiebreaks are compared
  exactly, so two that print alike can differ, and a missing one ranks last.
- A score that's retracted for good counts as corrected.
- A result is called late if a later round was paired before it was first entered. At a draw that
  was made while it was taken back, it's called retracted. It never marks a match, and never clears
  a mark by making up for a wrong score. An award isn't a draw, so it marks no match and makes no
  result late.
- Whoever is disqualified by the end has no place on either side of Changed places, so they have a
  row only if their points or tiebreaks changed. One who had withdrawn is only called disqualified
  from there on.
- Lists of tables go by round, and then in the order that they were first paired, whether or not
  they were scrapped. Under `It affected:`, a round's rows first go by player, as the heading names
  them. Beneath the final places come any provisional line, the scrapped scores, and then the
  players who were left out, in the order of the rounds' own lists.
- Every `prizes` event has its line under Prizes, even a list of zeros or a repeat. A list is called
  replaced by the next one, even if the award had gone by it.
- With no award, nobody holds anything, so all that's due is owed. A withdrawn player wins like
  anyone else. One who enters after the award was awarded nothing, but can be paid, and can be due a
  share. Accounts leaves out a player whose Awarded, Holds and Due are all 0, even if they were paid
  something that was then reclaimed.
- Under Counted differently since, a table that's drawn anew is another table, even with the same
  players and score, and a match that stands is the same one.
- The limit of 1000000 is on each amount in the log, and not on a total or on what a player holds.
  An amount may have leading zeros.
- A name with nothing visible in it is refused, and the first spelling of a name is the one printed.
  A direction mark that stands alone beside a name is part of it. One that touches the `vs` or the
  score between two names, or the `#` of a comment, isn't, so the line is refused.
- Lines end with LF or CR LF. Any other line break between two words, such as a lone CR, is refused,
  even in a comment.
