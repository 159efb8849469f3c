# Reviews
Each review describes the program as it was then. Since these two, the report has begun to show
cases 1, 2, 10, 11 and 15, and the scrapped match in 14. The names in 9 are accepted, and README.md
gives the limits in 16.

## 2027-01-08, after `disqualify` was added (21154db)
**No bug found.**

### What I tried
- 6,000 random logs with every kind of event, against a model written for this review. Each whole
  report agreed, apart from spacing, and the 524 bad logs were refused at the right line. They had
  second draws, amendments, ties, huge scores, and names such as `bye`, `7` and `#1 Fan`.
- Odd text: accents, case, invisible characters, CR LF, lone CRs, UTF-16, Latin-1 and NULs.
- The example log cut short at every byte, and read through a link and a pipe. A log twice over, a
  report as the log, a folder, an empty log, and closed input and output. Nothing crashed.
- Size: 2,000 players over 15 rounds took 0.6 s, or 3 s with every score reversed or with 150
  amendments. 8,000 players took 6 s, and 40 players over 250 rounds took 2 s.

### For the owner to decide
Each of these follows the rules as they're written, but could hurt someone. I saw them all in the
built program. In the logs, `/` separates lines.

1. **A space in an amount makes two prizes.** `prizes 1 000 500` gives the winner 1.00, second place
   0.00 and third 500.00, with no warning. So does a no-break space, as in a pasted `1 000`. Should
   an amount such as `000` be refused?
2. **A scrapped bye, or a player left out, gets no warning under Final places.** With Ann, Bo and Cy
   entered: `pair 1 / match Ann vs Bo / bye Cy / result 1 Ann 2-0 Bo / pair 1 / match Ann vs Bo /
   prizes 30 20 10`. Cy loses 3 points, and is due 10.00 where it was 20.00. Only Round 1's section
   says so. Likewise, an amendment that leaves two players with no match doesn't make the places
   provisional.
3. **Someone who never played can be due a prize.** A player who enters and withdraws before round 1
   comes 3rd of 3, and is owed the 3rd prize. With no round paired at all, everyone shares the list,
   and the places aren't called provisional.
4. **How a tie is written moves money.** In one round, A and B tie `0-0`, and C and D tie `0-0-3`.
   A and B have no GW%, which ranks last. On `prizes 40 30 20 10` they're due 15.00 each, and C and
   D 35.00 each.
5. **One player can become two, or two become one, when someone comes back.** After `withdraw
   O'Brien`, `enter O’Brien` with a curly apostrophe is a new player on 0 points. So is `ipek` after
   `İpek`. The other way round, `withdraw Sam # 1 / enter Sam # 2` is one Sam who keeps the points,
   since each `#` starts a comment.
6. **A slow slip can clear a mark.** Round 2 pairs A vs C on a wrong score. That's reversed, and
   round 2 is paired again, still with A vs C. If their result was entered before the second draw,
   the match is affected. If it's entered after, the wrong score "affected no match", though they
   may have played the very same match.
7. **"It affected no match" only speaks of points.** A 2-0 that's corrected to 2-1 gets those words,
   even when it had its winner sharing 1st at the draw, and not in 2nd. That matters if the shop
   pairs by place.
8. **A mistaken `disqualify` can't be undone** by a later line, so the log itself has to be edited.
   And if a draw lists a disqualified player's scored match again, there's no remark.
9. **A name with a direction mark is refused,** as "the line has a control character". Names pasted
   from a phone, or in Hebrew or Arabic, can have an unseen U+200E or U+200F. A test shows that this
   is meant, but NOTES.md says that invisible characters make no difference to a name.

## 2027-01-08, a second look at the same code (b0aa979)
**No bug found.**

### What I tried
- The report against itself, on 1,500 random logs. The standings at a round's first draw, and the
  amounts awarded, matched the report on the log cut at that line. AFFECTED matched the lists under
  Corrected scores. Paying and reclaiming what Accounts says left nothing owed. The order of entry,
  and who is named first in a score, moved no place or prize. All 23 given cases matched exactly.
- Names: 16,651 pairs of a letter and its other case or decomposed form. Only `ı` and `I` were kept
  apart (see 16). Also tables with Chinese, Hebrew, emoji and combining accents.
- The command: odd file names, a loop of links, a terminal, slow and non-blocking pipes, a limit on
  the report's size, signals, and the report appended to its own log.
- Other shapes of size: 300 players over 52 rounds took 0.2 s, a round robin of 100 with every score
  reversed 2 s, 500 players with 2,250 amendments 3 s, and 60 players over 520 rounds 10 s. 100,000
  payments, a million prizes and a 1 MB name each took 0.1 s. None used over 160 MB.

### For the owner to decide
These go on from the nine above, and I saw them all in the built program. Where a log begins with
`…`, Ann, Bo, Cy and Di have entered, and round 1 is Ann vs Bo and Cy vs Di, which Cy won 2-1.

10. **`award` before any prize list hands out nothing, with no warning.** `… / result 1 Ann 2-0 Bo /
    award / prizes 60 30` ends with "The shop owes 90.00". If the money did go out at the award, the
    shop is told to pay it again. Logging the handout as well, by `prizes 60 30 / award / pay 60
    Ann`, goes wrong the other way: Ann "owes 60.00".
11. **Prizes written one to a line keep only the last.** `prizes 60 / prizes 30 / prizes 10` gives
    the winner 10.00, and nobody else anything. The report never prints the list, only its total,
    or says that one was replaced. Printing it would also show up case 1.
12. **A correction that's logged twice can undo itself.** If each player reports the same mistake,
    `reverse 1 Ann vs Bo / reverse 1 Bo vs Ann` puts the wrong score back, and the wrong winner keeps
    the prize. Only the score's history shows it. A repeated `correct` is harmless. A repeated `pay`
    counts twice, and the report lists no payments to check it by.
13. **A quick typo can hide all that a wrong score changed in the places.** `… / result 1 Bo 2-0 Ann
    / correct 1 Ann 2-0 Bo`, then round 2, then `reverse 1 Ann vs Bo`. Both round 2 matches are
    affected, and the reversal takes Bo from 3 points to 6 and 1st place. But Changed places says
    "None.", since it goes by the first entry, which stood for one line.
14. **"It affected no match" is said of a wrong score that did cost a match.** Round 2 pairs Ann vs
    Cy on Ann's wrong win, and they play. The win is reversed and the round is paired afresh. Their
    match is listed as scrapped, but nothing ties it to the wrong score. The same words appear if
    the wrong score is retracted before the draw and put right after it, though Wrong points groups
    then shows Bo paired on 0 points for 3. And as in case 6, a bye that a second draw lists again
    loses its mark, though the same player keeps it.
15. **A replayed match leaves no trace of its first score.** `… / result 1 Ann 2-0 Bo / retract 1
    Ann vs Bo / amend 1 / match Ann vs Bo / result 1 Bo 2-0 Ann` is the README's way to replay one.
    Ann's win appears nowhere: Scrapped has a bare `Ann vs Bo`, and Corrected scores and Changed
    places both say "None." In a dispute, that win may be the very thing in question.
16. **NOTES.md promises more about names than the program does.** It says that case, spacing and
    invisible characters make no difference, and names only `İ` and `i` as an exception. But these
    are each two players: `Işık` and `IŞIK`, `Mary Ann` and `MaryAnn`, and a name with and without a
    Braille blank (U+2800), which is also accepted as a whole name. So someone who comes back starts
    on 0 points, and someone who was disqualified can enter again and be due a prize. Keeping them
    apart is a fair choice, so it may be the note that should change. The other way round, `Weiss`
    takes over the points of a withdrawn `Weiß`.
