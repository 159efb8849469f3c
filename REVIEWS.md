# Reviews

## 2027-01-08, after `disqualify` was added (21154db)
**No bug found.**

### What I tried
- 6,000 random logs with every kind of event, against a model written for this review. Each whole
  report agreed, apart from spacing, and the 524 bad logs were refused at the right line. They had
  second draws, amendments, ties, huge scores, and names such as `bye`, `7` and `#1 Fan`.
- Odd text: accents, case, invisible characters, CR LF, lone CRs, UTF-16, Latin-1 and NULs.
- The example log cut short at every byte, and read through a link and a pipe. A log twice over, a
  report as the log, a folder, an empty log, and closed input and output. Nothing crashed.
- Size: 2,000 players over 15 rounds took 0.6 s, or 3 s with every score reversed or with 150
  amendments. 8,000 players took 6 s, and 40 players over 250 rounds took 2 s.

### For the owner to decide
Each of these follows the rules as they're written, but could hurt someone. I saw them all in the
built program. In the logs, `/` separates lines.

1. **A space in an amount makes two prizes.** `prizes 1 000 500` gives the winner 1.00, second place
   0.00 and third 500.00, with no warning. So does a no-break space, as in a pasted `1 000`. Should
   an amount such as `000` be refused?
2. **A scrapped bye, or a player left out, gets no warning under Final places.** With Ann, Bo and Cy
   entered: `pair 1 / match Ann vs Bo / bye Cy / result 1 Ann 2-0 Bo / pair 1 / match Ann vs Bo /
   prizes 30 20 10`. Cy loses 3 points, and is due 10.00 where it was 20.00. Only Round 1's section
   says so. Likewise, an amendment that leaves two players with no match doesn't make the places
   provisional.
3. **Someone who never played can be due a prize.** A player who enters and withdraws before round 1
   comes 3rd of 3, and is owed the 3rd prize. With no round paired at all, everyone shares the list,
   and the places aren't called provisional.
4. **How a tie is written moves money.** In one round, A and B tie `0-0`, and C and D tie `0-0-3`.
   A and B have no GW%, which ranks last. On `prizes 40 30 20 10` they're due 15.00 each, and C and
   D 35.00 each.
5. **One player can become two, or two become one, when someone comes back.** After `withdraw
   O'Brien`, `enter O’Brien` with a curly apostrophe is a new player on 0 points. So is `ipek` after
   `İpek`. The other way round, `withdraw Sam # 1 / enter Sam # 2` is one Sam who keeps the points,
   since each `#` starts a comment.
6. **A slow slip can clear a mark.** Round 2 pairs A vs C on a wrong score. That's reversed, and
   round 2 is paired again, still with A vs C. If their result was entered before the second draw,
   the match is affected. If it's entered after, the wrong score "affected no match", though they
   may have played the very same match.
7. **"It affected no match" only speaks of points.** A 2-0 that's corrected to 2-1 gets those words,
   even when it had its winner sharing 1st at the draw, and not in 2nd. That matters if the shop
   pairs by place.
8. **A mistaken `disqualify` can't be undone** by a later line, so the log itself has to be edited.
   And if a draw lists a disqualified player's scored match again, there's no remark.
9. **A name with a direction mark is refused,** as "the line has a control character". Names pasted
   from a phone, or in Hebrew or Arabic, can have an unseen U+200E or U+200F. A test shows that this
   is meant, but NOTES.md says that invisible characters make no difference to a name.
