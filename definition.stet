// What a host builds a model from, and what can be wrong with it.
//
// The numbers here come from people's cells, so their types have no ranges: a C call that breaks a
// range is stopped, while a Problem can be shown to the user.

// A stored quantity. It's protected unless it says `may_go_negative`, which suits an overdraft, or
// a supplier outside the model, whose level then counts what it has supplied.
pub data Stock { name: Text, initial: Int = 0, may_go_negative: Bool = false }

// Numbers from outside the model, such as demand, with one for each period. They can be edited.
pub data Input { name: Text, values: List<F64> }

pub data Point { x: F64, y: F64 }

// A lookup curve. It's straight between its points, whose x has to rise, and flat beyond them.
pub data Curve { name: Text, points: List<Point> }

// A comparison gives 1 or 0.
pub type Operator =
  | add
  | subtract
  | multiply
  | divide
  | power
  | min
  | max
  | less
  | less_or_equal
  | equal

pub data EarlierLevel { stock: Text, periods_ago: Int }

// A formula is a list of these in postfix order, so `shelf / 4` is level, number, apply.
pub type Term =
  | number(F64)
  // The number of the period that's being computed.
  | period
  // An input's value in that period.
  | input(Text)
  // A stock's level when the period opened.
  | level(Text)
  // Its level when an earlier period opened. Before the start, that's its initial level.
  | earlier_level(EarlierLevel)
  // What a flow had in transit when the period opened.
  | in_transit(Text)
  // What a flow sent in the period before, or 0 in the first.
  | last_sent(Text)
  // Takes an x, and gives a curve's y.
  | lookup(Text)
  // Takes a left and a right operand.
  | apply(Operator)
  // Takes a condition and two values, like IF, and gives the first unless the condition is 0.
  | choose

// Moves whole units from one stock to another in each period.
pub data Flow {
  name: Text,
  source: Text,
  target: Text,
  // How many units the flow asks for in a period. Fractions carry over, and a negative rate asks
  // for nothing.
  rate: List<Term>,
  // When the source is short, lower numbers are served first.
  priority: Int = 0,
  // What's sent in period t reaches the target at the end of period t + delay.
  delay: Int = 0,
  // Units that are in transit at the start, to arrive in periods 0, 1 and so on. There's at most
  // one number for each period of the delay.
  under_way: List<Int> = [],
  // The name of an input, whose value in period t is added to the delay of what's sent then. It has
  // to be whole, and mustn't take the delay below 0.
  shift: Text? = none,
}

// A flow that moves with its recipe. It has `units` for each batch, in place of a rate and a
// priority.
pub data Leg {
  name: Text,
  source: Text,
  target: Text,
  units: Int,
  delay: Int = 0,
  under_way: List<Int> = [],
  shift: Text? = none,
}

// One or more flows that move together, in whole batches.
pub data Recipe {
  name: Text,
  // How many batches it asks for in a period. It's rounded as a flow's rate is.
  rate: List<Term>,
  priority: Int = 0,
  legs: List<Leg>,
}

// A whole model. Its periods are numbered from 0.
pub data Definition {
  periods: Int,
  stocks: List<Stock>,
  flows: List<Flow>,
  curves: List<Curve> = [],
  inputs: List<Input> = [],
  recipes: List<Recipe> = [],
}

pub data NameInPeriod { name: Text, period: Int }

// Each Text is the name of what's at fault.
pub type Problem =
  | negative_periods
  | period_out_of_range(Int)
  | duplicate_name(Text)
  | unknown_stock(Text)
  | unknown_flow(Text)
  | unknown_curve(Text)
  | unknown_input(Text)
  // An input doesn't have one value for each period, or an edit runs past the last.
  | wrong_input_size(Text)
  | input_not_finite(NameInPeriod)
  // A curve has no points, its x doesn't rise, or a point or a step between two isn't finite.
  | bad_curve(Text)
  // A rate's terms don't leave exactly one value, have a number that isn't finite, or read the
  // future.
  | bad_formula(Text)
  | negative_initial(Text)
  | negative_delay(Text)
  // A flow's `under_way` is longer than its delay, has a negative number, or adds up to 2^63 or
  // more.
  | bad_under_way(Text)
  // A rate isn't a number, or is 2^63 or more. A recipe's also has to be below that when it's
  // rounded up and multiplied by a leg's units.
  | bad_rate(NameInPeriod)
  // A stock's level doesn't fit in 64 bits.
  | stock_overflow(NameInPeriod)
  // What a flow has in transit, or delivers from there at once, doesn't fit in 64 bits.
  | transit_overflow(NameInPeriod)
  | unknown_recipe(Text)
  | no_legs(Text)
  // A leg's units are below 1.
  | bad_units(Text)
  // A flow's or a leg's shift isn't whole, or takes its delay below 0.
  | bad_shift(NameInPeriod)

pub Problem is Shown {
  fn text(self) -> Text {
    match self {
      :negative_periods => "the number of periods is negative"
      :period_out_of_range(period) => "period {period} is out of range"
      :duplicate_name(name) => "'{name}' is declared twice"
      :unknown_stock(name) => "there's no stock named '{name}'"
      :unknown_flow(name) => "there's no flow named '{name}'"
      :unknown_curve(name) => "there's no curve named '{name}'"
      :unknown_input(name) => "there's no input named '{name}'"
      :wrong_input_size(name) => "input '{name}' has to have one value for each period"
      :input_not_finite(at) => "input '{at.name}' isn't a finite number in period {at.period}"
      :bad_curve(name) => "curve '{name}' needs one or more finite points, with x rising"
      :bad_formula(name) => "the rate of '{name}' isn't a valid formula"
      :negative_initial(name) => "stock '{name}' is protected, so it can't start below zero"
      :negative_delay(name) => "flow '{name}' has a negative delay"
      :bad_under_way(name) =>
        "what '{name}' has under way is negative, too large or due after its delay"
      :bad_rate(at) => "the rate of '{at.name}' is undefined or too large in period {at.period}"
      :stock_overflow(at) => "stock '{at.name}' overflows in period {at.period}"
      :transit_overflow(at) => "what '{at.name}' has in transit overflows in period {at.period}"
      :unknown_recipe(name) => "there's no recipe named '{name}'"
      :no_legs(name) => "recipe '{name}' has no legs"
      :bad_units(name) => "leg '{name}' has to move at least one unit in a batch"
      :bad_shift(at) =>
        "the delay of '{at.name}', with its shift, is negative or isn't whole in period {at.period}"
    }
  }
}
