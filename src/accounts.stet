// What each player is due in prizes, beside what they hold.
import ./money { Money }
import ./pairing { PlayerId }
import ./sharing { cents_in, share_for, share_out }
import ./standings { Standing, is_numbered, places_all_but_disqualified }
import ./tournament { Tournament }

pub data Account { player: PlayerId, place: Int?, awarded: Money, holds: Money, due: Money }

// Every player has an account, in the order of the standings.
pub data Settlement { accounts: List<Account>, left_over: Money }

// Shares the last prize list out on these standings.
pub fn settle(tournament: Tournament, standings: [Standing]) -> Settlement {
  proved require is_numbered(standings)
    and places_all_but_disqualified(standings, tournament.players)
  spec places = standings.map(standing => standing.place)
  claim result.accounts.size == standings.size
  claim every at, account in result.accounts {
    (account.player, account.place) == (standings[at].player, standings[at].place)
      and account.awarded == tournament.awarded_to(account.player)
      and account.holds == tournament.held_by(account.player)
      and account.due.units == share_for(tournament.prizes(), places, account.place)
  }

  // The amounts due and what's left over add up to the list, and none of them is negative.
  claim result.accounts.sum(account => account.due.units) + result.left_over.units
    == cents_in(tournament.prizes())
  claim result.left_over >= 0 and every account in result.accounts { account.due >= 0 }

  // A disqualified player is due nothing.
  claim every account in result.accounts {
    if tournament.players[account.player].status is :disqualified { account.due == 0 }
  }

  // Players who share a place are due the same.
  claim every a in result.accounts {
    every b in result.accounts {
      if a.place == b.place { a.due == b.due }
    }
  }

  shares = share_out(tournament.prizes(), standings.map(standing => standing.place))
  accounts = List.filled_by(standings.size, at => Account {
    player: standings[at].player,
    place: standings[at].place,
    awarded: tournament.awarded_to(standings[at].player),
    holds: tournament.held_by(standings[at].player),
    due: shares.amounts[at],
  })

  Settlement { accounts, left_over: shares.left_over }
}

pub fn Account.is_empty(self) -> Bool { @awarded == 0 and @holds == 0 and @due == 0 }

pub fn Account.owed_to_player(self) -> Money {
  if @due > @holds { @due - @holds } else { 0 }
}

pub fn Account.owed_to_shop(self) -> Money {
  if @holds > @due { @holds - @due } else { 0 }
}
