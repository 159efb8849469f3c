# Notes

## Open questions
None.

## Rules that must always hold
1. Nobody has more than one surviving match or bye in a round.
2. Correcting a score never changes who played whom.
3. A match is marked as affected only if a score that was later corrected was in force when the
   match was paired. A score is blamed only for matches that were paired while it was in force.
4. The standings at a draw show what was known then. Nothing that's logged later changes them.
5. Final places count each surviving match once, at its last score, and nobody is placed below a
   player who has fewer points. A disqualified player is listed last, but isn't placed.
6. A log that can't be replayed is refused, with the line at fault. No line is silently skipped.
7. Listing a scored match again in the next draw of its round never changes anyone's points, or
   whether that match is affected.
8. Every match's last score either counts in the final places or is listed beneath them.
9. The amounts due and what's left over add up to the prize list exactly, and players who share a
   place are due the same.
10. Nothing that's logged after the award changes the standings that it went by, or what it gave
    anyone.
11. Prizes and payments never change anyone's points or place.
12. A disqualified player has no final place and is due no prize, and the other places leave no gap
    for them.
13. Disqualifying someone never changes anyone's points or tiebreaks.
14. Every score that was ever entered appears somewhere in the report.

## Other rules
- A match's last score is taken as the true one. If a correction is undone, it was the mistake.
- A score that's retracted for good counts as corrected.
- Only the matches of a wrong score's own players are marked, though it may have moved other tables.
- A late result never marks a match, and never clears a mark by making up for a wrong score.
- Changed places and tiebreaks are measured from the scores as first entered. So a right score that
  was changed and then restored shows no change there. Whoever is disqualified by the end has no
  place on either side, so they have a row only if their points or tiebreaks changed.
- A match with no score counts for nothing, in points or in tiebreaks, and the final places are then
  called provisional.
- If a player's wrong scores cancel out at a draw, they don't affect that player's match.
- A match that stands is shown once, with its first position under Played and the first order of
  its names. It's judged in everything by the draw that first paired it, and gets the remark
  `paired at line N` for that draw. It can stand through several draws, and each of them counts as
  seating its players.
- A match that an earlier draw scrapped never comes back, even if the same two players meet again.
- A slip for a scrapped match is accepted, and counts for nothing. But the match has then had a
  result, so a wrong score can be blamed for it.
- The blocks under Corrected scores go by round, and then in the order that their matches were first
  paired, whether or not they were scrapped.
- Under `It affected:`, rows go by round, then by player as the heading names them, and then in the
  order that they were first paired.
- A draw with no tables is accepted, since a round can be called off.
- Beneath the final places come any provisional line, the scrapped scores, and then the players who
  were left out. Both lists go by round, and then in the order of that round's own list. Being left
  out doesn't make the places provisional.
- The standings at a draw count only earlier rounds, even if its own round has some results.
- Being paired up or down on the right points isn't a wrong points group.
- A result is called late if a later round was paired before it was first entered. At a draw
  that was made while it was taken back, it's called retracted.
- Tiebreaks are compared exactly, so two that print alike can differ. A missing one ranks last.
- A match with as many games won as lost, even 0-0, is tied. There's no double loss.
- Rounds are paired in order from 1, and only the latest can be paired again or amended.
- A draw that seats someone twice is refused. One that seats a withdrawn or disqualified player, or
  leaves out an active one, is accepted as what happened, and the report points it out unless a
  later draw mends it. Only a seat mends being left out, even if the player has withdrawn or been
  disqualified since. Nobody gets a bye or a forfeit that isn't in the log.
- Repeating the score that's in force changes nothing. A second `result` with another score is
  refused, and so is changing a score that isn't there, or entering or withdrawing twice in a row.
- A disqualification doesn't reach back. The player keeps their place in the standings of earlier
  draws and of an earlier award, and owes what they still hold. A match that was paired before it
  gets no remark, even if it stands through a later draw.
- A player who withdrew and was then disqualified is only called disqualified from there on.
- An award isn't a draw, so it marks no match and makes no result late.
- A prize list that comes after the award changes what's due, and not what was awarded. With no
  award, nobody holds anything, so all that's due is owed.
- Every `prizes` event has its line under Prizes, even if it repeats the list in force. A list is
  called replaced by the next one, even if the award had gone by it. A list of zeros still counts.
- A withdrawn player wins like anyone else. One who enters after the award was awarded nothing, but
  can be paid, and can be due a share.
- The limit of 1000000 is on each amount in the log, and not on a total or on what a player holds.
  An amount may have leading zeros, and a payment may be of 0.
- Accounts leaves out a player whose Awarded, Holds and Due are all 0, even if they were paid
  something that was then reclaimed.
- Under Counted differently since, a table that's drawn anew is another table, even with the same
  players and score, and a match that stands is the same one. A restored score has no row. Rows go
  by round, and then in the order that they were first paired.
- A name with nothing visible in it is refused. The first spelling is the one printed. Letters that
  only look alike stay different.
- A direction mark that stands alone beside a name is part of that name. One that touches the `vs`
  or the score between two names, or the `#` of a comment, isn't, so the line is refused.
- Lines end with LF or CR LF. Any other line break between two words, such as a lone CR, is refused,
  even in a comment.
