import unicode
import ./helpers { after_draw_of_five }

fn scores_of_ann(lines: Str) -> List<Text> {
  entries = after_draw_of_five(lines).rounds[0].pairings[0].entries
  entries.map(entry => if entry.score is some(score) { "{score}" } else { "retracted" })
}

fn survivors(lines: Str) -> List<(PlayerId, PlayerId?)> {
  pairings = after_draw_of_five(lines).rounds[0].pairings.filter(pairing => pairing.survives())
  pairings.map(pairing => (pairing.player, pairing.opponent))
}

fn refusal(lines: Str) -> Text {
  _ = after_draw_of_five(lines) catch bad { return "{bad.line}: {bad.message}" }
  "accepted"
}

test "keeps every change to a score, whichever player is named first" {
  lines = """
    result 1 Bo 2-1 Ann
    reverse 1 Bo vs Ann
    correct 1 Bo 0-2 Ann
    retract 1 Ann vs Bo
    result 1 Ann 1-1-1 Bo
    """
  expect scores_of_ann(lines) == ["1-2", "2-1", "2-0", "retracted", "1-1-1"]
  expect survivors(lines) == survivors("")
}

test "repeating the score that's in force changes nothing" {
  expect scores_of_ann("result 1 Ann 2-1 Bo\n{each("result", "correct")} 1 Bo 1-2 Ann") == ["2-1"]
  expect scores_of_ann("result 1 Ann 1-1 Bo\nreverse 1 Ann vs Bo") == ["1-1"]
}

test "pairing a round again replaces all of it" {
  expect survivors("pair 1\nmatch Ann vs Cy") == [(0, 2)]
}

test "an amendment replaces only the tables of the players whom it seats" {
  expect survivors("amend 1\nmatch Ann vs Éd\nbye Bo") == [(2, 3), (0, 4), (1, none)]
  expect survivors("amend 1\nmatch Bo vs Di") == [(4, none), (1, 3)]
}

test "a match that stands seats both of its players, once" {
  redraw = "result 1 Ann 2-0 Bo\n{each("pair", "amend")} 1"
  expect refusal("{redraw}\nmatch Bo vs Ann\n{each("match Bo vs Ann", "match Cy vs Bo", "bye Bo")}")
    == "13: Bo is seated twice in this draw"
  expect refusal("{redraw}\nbye Bo\nmatch Ann vs Bo") == "13: Bo is seated twice in this draw"
}

test "a match that an earlier draw scrapped never comes back" {
  scrapping = each("pair 1", "amend 1\nbye Bo")
  slip = "result 1 Ann 2-0 Bo"
  lines = each("{slip}\n{scrapping}", "{scrapping}\n{slip}")
  pairings =
    after_draw_of_five("{lines}\n{each("pair", "amend")} 1\nmatch Ann vs Bo").rounds[0].pairings
  expect pairings[0].scrapped_by == 1
  expect pairings.last() == Pairing { draw: 2, player: 0, opponent: 1 }
}

test "a late slip for a scrapped match doesn't bring it back" {
  lines = "pair 1\nmatch Ann vs Cy\nresult 1 Ann 2-0 Bo"
  expect scores_of_ann(lines) == ["2-0"] and survivors(lines) == [(0, 2)]
}

test "each draw remembers who had entered and who had withdrawn" {
  draws = after_draw_of_five("withdraw Bo\npair 2\nenter Bo\nenter Flo\npair 3").draws
  expect draws.map(draw => (draw.roster.size, draw.roster[1].status))
    == [(5, :active), (5, :withdrawn), (6, :active)]
}

test "a name is the same in any case, and however its accents were typed" {
  expect after_draw_of_five("withdraw e\u{301}D").players[4]
    == Player { name: "Éd", status: :withdrawn }
}

test "a zero-width space can't give a player a second seat in a round" {
  expect refusal("enter Ann\u{200b}\namend 1\nbye Ann\u{200b}")
    == "10: Ann\u{200b} has already entered"
}

test "no invisible character makes a new player, wherever it is in a name" {
  spelling = each("_Ann Lee", "A_nn Lee", "Ann _ Lee", "Ann Lee_", "Ann Lee _", "_ A__nn_ _Lee")
  for code in 0..=0x10ffff {
    char = Char.of(u32(code)) else continue
    if not unicode.is_default_ignorable(char) { continue }

    // Those that set the direction of text aren't printed.
    name = spelling.replace("_", "{char}")
    printed = if char.is_unsafe_to_print() { "Ann Lee" } else { "{name}" }
    expect replay("enter Ann Lee\nwithdraw Ann Lee\nenter {name}").players
      == [Player { name: "Ann Lee" }]
    expect replay("enter {name}\nwithdraw Ann Lee").players
      == [Player { name: printed, status: :withdrawn }]
    expect replay("enter {char} {char}") fails BadLine { message: "expected a player's name", .. }
  }
}

test "names that look different are different players" {
  expect replay(
    "enter Jo Ann\nenter {each("JoAnn", "Jo-Ann", "Jó Ann", "Jo Ann#2", "Jo")}"
  ).players.size == 2
}

test "a Braille blank isn't invisible, ı isn't I, and ß is ss" {
  expect replay("enter Ann\nenter Ann\u{2800}\nenter Işık\nenter IŞIK").players.size == 4
  expect replay("enter Weiß\nwithdraw Weiss").players
    == [Player { name: "Weiß", status: :withdrawn }]
}

test "reads a log that was saved on Windows" {
  expect replay("\u{feff}enter Ann\r\n\r\nenter Bo\r\n").players.map(player => player.name)
    == ["Ann", "Bo"]
}

test "another kind of line break can't hide a line in a comment or a name" {
  line_break = each("\r", "\u{b}", "\u{c}", "\u{85}", "\u{2028}", "\u{2029}")
  expect refusal("{each("# note", "enter Flo")}{line_break}withdraw Bo")
    == "10: expected each line to end with LF or CR LF, but found another line break"
  expect refusal("{line_break}withdraw Bo # note{line_break}\r\n") == "accepted"
}

test "refuses a line that can't have happened" {
  expect refusal("\n# note\nenter") == "12: expected a player's name"
  expect refusal(each("bye Zed", "withdraw Zed", "result 1 Ann 2-0 Zed"))
    == "10: Zed hasn't entered"
  expect refusal("enter ANN") == "10: ANN has already entered"
  expect refusal("withdraw Bo\nwithdraw Bo") == "11: Bo has already withdrawn"
  expect refusal(each("pair 3", "amend 2", "result 2 Ann 2-0 Bo"))
    == "10: round 2 hasn't been paired yet"
  expect refusal("pair 2\n{each("pair", "amend")} 1")
    == "11: round 1 can't be paired again after a later round"
  expect refusal("enter Flo\nbye Flo")
    == "11: matches and byes have to come straight after a pair or amend line"
  expect refusal("bye Bo") == "10: Bo is seated twice in this draw"
  expect refusal("amend 1\nmatch Bo vs Bo") == "11: Bo is seated twice in this draw"
  expect refusal("result 1 Ann 2-0 Cy") == "10: Ann and Cy weren't paired in round 1"
  expect refusal("result 1 Éd 2-0 Éd") == "10: Éd and Éd weren't paired in round 1"
  expect refusal("result 1 Ann 2-0 Bo\nresult 1 Bo 2-0 Ann")
    == "11: this match has a different score already, so use correct to change it"
  expect refusal(each("correct 1 Ann 2-0 Bo", "reverse 1 Ann vs Bo", "retract 1 Ann vs Bo"))
    == "10: this match has no score to change, so use result to enter one"
}

test "the prizes are awarded once, after the first draw" {
  expect replay("enter Ann\nprizes 5\naward") fails BadLine {
    line: 3,
    message: "round 1 hasn't been paired yet",
  }

  expect refusal("award\npair 2\naward") == "12: the prizes were already awarded at line 10"
}

test "an award goes by the list and the places at its line, even provisional ones" {
  later = each("", "prizes 9", "reverse 1 Ann vs Bo", "pair 1", "enter Flo\npair 2\nbye Flo")
  tournament = after_draw_of_five("result 1 Ann 2-0 Bo\nprizes 30 20 10 5\naward\n{later}")
  expect List.filled_by(6, player => tournament.awarded_to(player)) == [30, 10, 2.50, 2.50, 20, 0]
}

test "money only changes hands after the award, with someone who has entered" {
  action = each("pay", "reclaim")
  expect refusal("prizes 9\n{action} 0 Ann") == "11: the prizes haven't been awarded yet"
  expect refusal("award\n{action} 0 Zed") == "11: Zed hasn't entered"
  expect refusal("award\n{each("enter Flo", "enter Flo\nwithdraw Flo")}\n{action} 0 Flo")
    == "accepted"
}

test "all that a player holds can be reclaimed, and no more" {
  paid = "prizes 9\naward\nprizes 50\npay 1000000 Éd\nreclaim 1000000 Éd\npay 0.5 Éd"
  expect after_draw_of_five("{paid}\nreclaim 9.50 Éd").held_by(4) == 0
  expect refusal("{paid}\nreclaim 9.51 Éd") == "16: Éd holds only 9.50"
  expect refusal("{paid}\nreclaim 0.01 Ann") == "16: Ann holds only 0.00"
}

test "each event about prizes ends a draw's list of tables" {
  ending = each("pair 2\nprizes 5", "pair 2\naward", "award\npair 2\n{each("pay", "reclaim")} 0 Bo")
  expect refusal("{ending}\nbye Ann").ends_with("have to come straight after a pair or amend line")
}

test "anyone who has entered can be disqualified, and that's final" {
  earlier = each("", "withdraw Bo")
  expect after_draw_of_five("{earlier}\ndisqualify BO").players[1]
    == Player { name: "Bo", status: :disqualified }
  expect refusal("{earlier}\ndisqualify Bo\n{each("enter", "withdraw", "disqualify")} bo")
    == "12: bo has been disqualified"
  expect refusal("disqualify Zed") == "10: Zed hasn't entered"
}

test "a disqualification ends a draw's list of tables" {
  expect refusal("pair 2\ndisqualify Bo\nbye Ann")
    == "12: matches and byes have to come straight after a pair or amend line"
}

test "a disqualified player's match survives, with no forfeit, and can still be scored" {
  expect survivors("disqualify Bo") == survivors("") and scores_of_ann("disqualify Bo").is_empty()
  expect scores_of_ann("disqualify Bo\nresult 1 Bo 2-1 Ann\nreverse 1 Ann vs Bo") == ["1-2", "2-1"]
}
