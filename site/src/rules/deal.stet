// A deal, what it's worth, and the quarter that it counts in.
import json { Json }
import time { Date }
import ./quarter { Quarter }
import ./stage { Odds, Stage }

// All money is in whole cents, so no sum is ever rounded.
pub type Cents = Int

// This is only for reading and writing money as text.
pub type Dollars = Decimal(2)

// An amount is under a trillion dollars, which keeps totals far from overflowing.
pub type Amount = Cents where 0 <= it < 100_000_000_000_000

pub data Deal { key id: Text, name: Text, owner: Text, stage: Stage, amount: Amount, closes: Date }
pub Deal is Json

// The amount times the chance of winning. This is the only place where money is rounded, and half a
// cent goes up.
pub fn Deal.weighted(self, odds: Odds) -> Amount {
  claim -50 < 100 * result - @amount * odds.at(@stage) <= 50
  claim result <= @amount
  claim if @stage == :won { result == @amount }
  claim if @stage == :lost { result == 0 }

  (@amount * odds.at(@stage) + 50) / 100
}

pub fn Deal.quarter(self) -> Quarter { Quarter.of(@closes) }

pub fn Deal.is_overdue(self, today: Date) -> Bool { @stage.is_open() and @closes < today }

// Takes just the fields that someone changed from `seen` to `edited`, so that a form which has been
// open for a while doesn't undo what another tab has done.
pub fn Deal.with_edits(self, seen: Deal, edited: Deal) -> Deal {
  claim if self == seen { result == Deal { ..edited, id: @id } }
  claim if edited == seen { result == self }
  claim is_merged(result.name, @name, seen.name, edited.name)
    and is_merged(result.owner, @owner, seen.owner, edited.owner)
    and is_merged(result.stage, @stage, seen.stage, edited.stage)
    and is_merged(result.amount, @amount, seen.amount, edited.amount)
    and is_merged(result.closes, @closes, seen.closes, edited.closes)

  var deal = copy self
  if edited.name != seen.name { deal.name = edited.name }
  if edited.owner != seen.owner { deal.owner = edited.owner }
  if edited.stage != seen.stage { deal.stage = edited.stage }
  if edited.amount != seen.amount { deal.amount = edited.amount }
  if edited.closes != seen.closes { deal.closes = edited.closes }
  deal
}

// A field has what was entered for it, or else its latest value.
spec fn is_merged<T: Equal>(merged: T, latest: T, seen: T, edited: T) -> Bool {
  if edited == seen { merged == latest } else { merged == edited }
}
