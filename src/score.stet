// How the council judges the housing office. Lower is better.

pub const years_in_office = 6
pub const departure_penalty = 10

// `grumbles` has the town's total for each Saturday night so far.
pub data Record { grumbles: List<Int> = [], departures: Size = 0 }

pub fn Record.is_complete(self) -> Bool { @grumbles.size >= years_in_office }

pub fn Record.score(self) -> Int { @grumbles.sum() + departure_penalty * @departures }

// In a typical town, doing nothing scores about 200, and always taking the first offer about 85.
pub table Verdict | worst_score: Int | text: Str {
  statue          | 30               | "The town puts up a statue of you, carrying one end of a sofa."
  street          | 50               | "A small street is named after you. People move to it on purpose."
  clock           | 85               | "The council gives you a clock. You have to carry it home."
  thanks          | 130              | "The council thanks you for your efforts, and changes the locks."
  eviction        | Int.max_value()  | "Your own lease isn't renewed. Nobody will lend you a van."
}

pub fn Record.verdict(self) -> Verdict {
  Verdict.all.first_where(verdict => @score() <= verdict.worst_score)
    else panic("the last verdict takes any score")
}

expect Record { grumbles: [3, 4], departures: 2 }.score() == 27

expect [30, 31, 50, 51, 85, 86, 130, 131].map(total => Record { grumbles: [total] }.verdict())
  == [:statue, :street, :street, :clock, :clock, :thanks, :thanks, :eviction]
