// An exact fraction above zero. A long train's products of tooth counts outgrow an Int.
import big { Nat }

pub type Factor = Int where it >= 1

// It's only reduced to lowest terms when it's printed.
pub type Ratio { pub readonly numerator: Nat, pub readonly denominator: Nat }
  claim @numerator.value() >= 1 and @denominator.value() >= 1

pub fn Ratio.one() -> Ratio {
  claim result.numerator.value() == 1 and result.denominator.value() == 1

  Ratio { numerator: Nat.from_u64(1), denominator: Nat.from_u64(1) }
}

pub fn Ratio.times(self, top: Factor, bottom: Factor) -> Ratio {
  claim result.numerator.value() == @numerator.value() * top
  claim result.denominator.value() == @denominator.value() * bottom

  Ratio {
    numerator: @numerator.mul(Nat.from_u64(u64(top))),
    denominator: @denominator.mul(Nat.from_u64(u64(bottom))),
  }
}

pub fn Ratio.is_less_than(self, other: Ratio) -> Bool {
  @numerator.mul(other.denominator).compare(other.numerator.mul(@denominator)) < 0
}

// Returns the whole part, or `limit` if that's less.
pub fn Ratio.floor_up_to(self, limit: Factor) -> Int {
  claim result == min(@numerator.value() / @denominator.value(), limit)

  whole = quotient(@numerator, @denominator).to_u64() else return limit
  Int(min(whole, u64(limit)))
}

pub Ratio is Shown {
  fn text(self) -> Text {
    common = @numerator.gcd(@denominator)
    "{quotient(@numerator, common)}/{quotient(@denominator, common)}"
  }
}

fn quotient(whole: Nat, divisor: Nat) -> Nat {
  whole.div_rem(divisor)?.quotient else panic("a divisor of a positive number isn't zero")
}

expect "{Ratio.one()}" == "1/1"
expect "{Ratio.one().times(20, 35).times(35, 60)}" == "1/3"
