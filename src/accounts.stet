// What each player is due in prizes, beside what they hold.
import ./money { Money }
import ./pairing { PlayerId }
import ./sharing { share_out }
import ./standings { Standing }
import ./tournament { Tournament }

pub data Account { player: PlayerId, place: Int, awarded: Money, holds: Money, due: Money }

// Every player has an account, in the order of the standings.
pub data Settlement { accounts: List<Account>, left_over: Money }

// Shares the last prize list out on these standings.
pub fn settle(tournament: Tournament, standings: [Standing]) -> Settlement {
  shares = share_out(tournament.prizes, standings.map(standing => standing.place))
  accounts = List.filled_by(standings.size, at => Account {
    player: standings[at].player,
    place: standings[at].place,
    awarded: tournament.awarded_to(standings[at].player),
    holds: tournament.held_by(standings[at].player),
    due: shares.amounts[at],
  })

  Settlement { accounts, left_over: shares.left_over }
}

pub fn Account.is_empty(self) -> Bool { @awarded == 0 and @holds == 0 and @due == 0 }

pub fn Account.owed_to_player(self) -> Money {
  if @due > @holds { @due - @holds } else { 0 }
}

pub fn Account.owed_to_shop(self) -> Money {
  if @holds > @due { @holds - @due } else { 0 }
}
