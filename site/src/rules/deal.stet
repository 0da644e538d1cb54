// A deal, what it's worth, and the quarter that it counts in.
import json { Json }
import time { Date }
import ./quarter { Quarter }
import ./stage { Odds, Stage }

// All money is in whole cents, so no sum is ever rounded.
pub type Cents = Int

// An amount is under a trillion dollars, which keeps totals far from overflowing.
pub type Amount = Cents where 0 <= it < 100_000_000_000_000

pub data Deal { key id: Text, name: Text, owner: Text, stage: Stage, amount: Amount, closes: Date }
pub Deal is Json

// The amount times the chance of winning. This is the only place where money is rounded, and half a
// cent goes up.
pub fn Deal.weighted(self, odds: Odds) -> Amount {
  claim -50 < 100 * result - @amount * odds.at(@stage) <= 50
  claim result <= @amount
  claim if @stage == :won { result == @amount }
  claim if @stage == :lost { result == 0 }

  (@amount * odds.at(@stage) + 50) / 100
}

pub fn Deal.quarter(self) -> Quarter { Quarter.of(@closes) }

pub fn Deal.is_overdue(self, today: Date) -> Bool { @stage.is_open() and @closes < today }
