// Exact chances. The odds along a long chain outgrow any fixed size of number, and floats would
// break ties by their rounding.
import big { Integer }

// It comes off `wins` times in `out_of`.
pub type Chance { wins: Integer, out_of: Integer }
  claim @out_of.value() > 0

// The chance that none of these independent risks comes about. Each does once in so many times.
pub fn of_avoiding(risks: [Int]) -> Chance {
  require risks.all(one_in => one_in > 0)

  var wins = Integer.from_int(1), out_of = Integer.from_int(1)
  for one_in in risks {
    wins = wins.mul_int(one_in - 1)
    out_of = out_of.mul_int(one_in)
  }

  Chance { wins, out_of }
}

// To the nearest whole percent, halves up.
pub fn Chance.percent(self) -> Int {
  rounded = @wins.mul_int(200).add(@out_of).div_rem_floor(@out_of.mul_int(2))
  rounded?.quotient.to_int() else panic("a chance is between 0 and 1")
}

// Whether `prize` times this chance is more than `other_prize` times the other.
pub spec fn Chance.gives_more(self, prize: Int, other: Chance, other_prize: Int) -> Bool {
  prize * @wins.value() * other.out_of.value() > other_prize * other.wins.value() * @out_of.value()
}

// -1, 0 or 1, as `prize` at this chance is worth less than, as much as or more than the other.
pub fn Chance.compare_worth(self, prize: Int, other: Chance, other_prize: Int) -> Int {
  claim (result > 0) == @gives_more(prize, other, other_prize)
  claim (result < 0) == other.gives_more(other_prize, self, prize)

  @wins.mul(other.out_of).mul_int(prize).compare(other.wins.mul(@out_of).mul_int(other_prize))
}

pub proof fn worth_is_ordered(
  a: Chance,
  a_prize: Int,
  b: Chance,
  b_prize: Int,
  c: Chance,
  c_prize: Int,
) {
  require not a.gives_more(a_prize, b, b_prize), not b.gives_more(b_prize, c, c_prize)
  claim not a.gives_more(a_prize, c, c_prize)

  fractions_are_ordered(
    a_prize * a.wins.value(),
    a.out_of.value(),
    b_prize * b.wins.value(),
    b.out_of.value(),
    c_prize * c.wins.value(),
    c.out_of.value(),
  )
}

// If a/b <= c/d and c/d <= e/f, then a/b <= e/f.
proof fn fractions_are_ordered(a: Int, b: Int, c: Int, d: Int, e: Int, f: Int) {
  require b > 0, d > 0, f > 0, a * d <= c * b, c * f <= e * d
  claim a * f <= e * b
}
