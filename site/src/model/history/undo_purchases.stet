// Putting back the purchases that a change touched, unless they're firm.
part of history

fn undo_purchases(edit today: Day, before: Purchases, after: Purchases) -> List<Leftover> {
  claim today.differs_only_in_purchases(old today)
  claim every lot: Lot {
    today.purchases.blocks(lot) == blocks_left(lot, old today, before, after)
  }

  var leftovers = List<Leftover>()
  lots = purchases.all_lots()
  for done, lot in lots {
    invariant every other: Lot {
      today.purchases.blocks(other)
        == if lots[..done].has(other) {
          blocks_left(other, old today, before, after)
        } else {
          (old today).purchases.blocks(other)
        }
    }

    (was, blocks) = (before.blocks(lot), today.purchases.blocks(lot))
    if was == after.blocks(lot) or was == blocks { continue }
    if lot.is_open(today.now) {
      // All else that flows with an open lot was already firm, so the line has the room that it
      // had.
      today.buy(today.purchases.having(lot, was)) catch _ { panic("an open lot couldn't go back") }
    } else {
      leftovers.push(:firm(lot, blocks))
    }
  }

  leftovers
}
