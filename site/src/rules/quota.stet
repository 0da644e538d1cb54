// What each salesperson is expected to win in a quarter.
import json { Json }
import ./deal { Amount }
import ./quarter { Quarter }

// One salesperson's quarter, which has at most one quota.
pub data Seat { owner: Text, quarter: Quarter }
pub Seat is Json

pub type Quotas = Map<Seat, Amount>
