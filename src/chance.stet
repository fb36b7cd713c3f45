// Exact chances. The odds along a long chain outgrow any fixed size of number, and floats would
// break ties by their rounding.
import big { Integer }

// It comes off `wins` times in `out_of`.
pub type Chance { wins: Integer, out_of: Integer }

// The chance that none of these independent risks comes about. Each does once in so many times.
pub fn of_avoiding(risks: [Int]) -> Chance {
  var wins = Integer.from_int(1), out_of = Integer.from_int(1)
  for one_in in risks {
    wins = wins.mul_int(one_in - 1)
    out_of = out_of.mul_int(one_in)
  }

  Chance { wins, out_of }
}

// To the nearest whole percent, halves up.
pub fn Chance.percent(self) -> Int {
  rounded = @wins.mul_int(200).add(@out_of).div_rem_floor(@out_of.mul_int(2))
  rounded?.quotient.to_int() else panic("a chance is between 0 and 1")
}

// -1, 0 or 1, as `prize` at this chance is worth less than, as much as or more than the other.
pub fn Chance.compare_worth(self, prize: Int, other: Chance, other_prize: Int) -> Int {
  @wins.mul(other.out_of).mul_int(prize).compare(other.wins.mul(@out_of).mul_int(other_prize))
}
