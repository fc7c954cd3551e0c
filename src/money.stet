// Prices, exact charges, and rounding to the cent.
//
// A second at 0.01 a minute costs 0.000166…, which no decimal holds. Rounding each charge, however
// finely, can move a period's total across a cent. So charges and totals are counted in *ticks*:
// what one second costs at the smallest price, 0.000001 a minute.
import json { Json }
import sql { Row }

pub type Micros = Decimal(6)
pub type Cents = Decimal(2)
pub type PricePerMinute = Micros where 0 <= it <= 1000
pub type Fee = Micros where 0 <= it <= 1000
pub type Ticks = Int where it >= 0

const ticks_per_micro = 60
const ticks_per_cent = 600_000

pub type Rounding = half_up | half_even | up | down
pub Rounding is Json
pub Rounding is Row

table Rounding.mode(self) -> Round {
  :half_up   => :half_up
  :half_even => :half_even
  :up        => :up
  :down      => :down
}

pub fn to_cents(total: Ticks, rounding: Rounding) -> Cents {
  // Whatever the rule, nobody gains or loses a whole cent.
  claim result >= 0 and -600_000 < result.units * 600_000 - total < 600_000
  claim is_rounded(total, rounding, result.units)

  Cents.units(total.mul_div(1, ticks_per_cent, rounding.mode()) else never)
}

spec fn is_rounded(total: Int, rounding: Rounding, cents: Int) -> Bool {
  added = cents * 600_000 - total
  match rounding {
    :up => 0 <= added < 600_000
    :down => -600_000 < added <= 0
    :half_up => -300_000 < added <= 300_000
    :half_even => -300_000 < added < 300_000 or (added.abs() == 300_000 and cents % 2 == 0)
  }
}

pub fn fee_ticks(fee: Fee) -> Ticks {
  // A cent is 10,000 of a fee's units, and 600,000 ticks.
  claim result * 10_000 == fee.units * 600_000

  fee.units * ticks_per_micro
}

// The nearest decimal, for people to read. Nothing is worked out from it.
pub fn approximate(amount: Ticks) -> Micros {
  Micros.units(amount.mul_div(1, ticks_per_micro, :half_up) else never)
}
