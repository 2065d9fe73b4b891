// Growth allowances, and the totals that they go into.
import ./counting { Line }
import ./parts { Id, Maturity, Part, Percent }

// The percentage that's added to a mass, by how well that's known.
pub data Rates { estimated: Percent, calculated: Percent, weighed: Percent }
  where weighed <= calculated <= estimated

pub const usual_rates = Rates { estimated: 10, calculated: 4, weighed: 0.5 }

pub fn Rates.of_maturity(self, maturity: Maturity) -> Percent {
  claim if maturity == :estimated { result == @estimated }
  claim if maturity == :calculated { result == @calculated }
  claim if maturity == :weighed { result == @weighed }

  match maturity {
    :estimated => @estimated
    :calculated => @calculated
    :weighed => @weighed
  }
}

// An own allowance counts for at least the Calculated rate, or calculating its part would raise it.
pub fn Rates.of_line(self, line: Line) -> Percent {
  claim result == rate_for(line, self)

  own = line.own_allowance() else return @of_maturity(line.maturity())
  max(own, @calculated)
}

// Returns the allowance on a line's mass, to the nearest gram.
pub fn Rates.allowance(self, line: Line) -> Int {
  claim -500 < result * 1000 - line.grams * rate_for(line, self).units <= 500
  claim 0 <= result <= line.grams

  (line.grams * @of_line(line).units + 500) / 1000
}

pub proof fn knowing_more_never_adds_allowance(rates: Rates, line: Line) {
  claim rates.allowance(known_as(:calculated, line)) <= rates.allowance(known_as(:estimated, line))
  claim rates.allowance(known_as(:weighed, line)) <= rates.allowance(known_as(:calculated, line))
}

spec fn known_as(maturity: Maturity, line: Line) -> Line {
  Line { ..line, part: Part { ..line.part, maturity } }
}

// A part with no own allowance goes by its basis alone, and so does any that isn't an estimate.
pub proof fn the_rest_go_by_their_basis(rates: Rates, line: Line) {
  require line.part.own_allowance is none or line.maturity() != :estimated

  claim rates.allowance(line)
    == (line.grams * rates.of_maturity(line.maturity()).units + 500) / 1000
}

// A line's mass with its allowance.
pub fn Rates.predicted(self, line: Line) -> Int {
  claim result == with_growth(line, self)

  line.grams + @allowance(line)
}

pub spec fn with_growth(line: Line, rates: Rates) -> Int {
  (line.grams * (1000 + rate_for(line, rates).units) + 500) / 1000
}

pub spec fn predicted_in(lines: [Line], rates: Rates) -> Int {
  lines.sum(line => with_growth(line, rates))
}

// Whatever has been on a scale, alone or in an assembly, gets the rate for weighed parts. This
// shares no helper with the code, so that a wrong rate can't be on both sides of a claim.
spec fn rate_for(line: Line, rates: Rates) -> Percent {
  if line.weighed_in is not none or line.part.maturity == :weighed { return rates.weighed }
  if line.part.maturity == :calculated { return rates.calculated }
  own = line.part.own_allowance else return rates.estimated
  if own < rates.calculated { rates.calculated } else { own }
}

pub proof fn weighing_an_assembly_never_adds_allowance(line: Line, rates: Rates, assembly: Id) {
  claim with_growth(Line { ..line, weighed_in: assembly }, rates) <= with_growth(line, rates)
}

// In grams. The basic mass is what's known or thought today, before any allowance.
pub data Totals { basic: Int = 0, allowance: Int = 0 }

pub fn Totals.predicted(self) -> Int { @basic + @allowance }

pub fn total(lines: [Line], rates: Rates) -> Totals {
  claim result.basic == counting.grams_in(lines)
  claim result.basic + result.allowance == lines.sum(line => with_growth(line, rates))

  var totals = Totals {}
  for line in lines {
    totals.basic += line.grams
    totals.allowance += rates.allowance(line)
  }

  totals
}

pub fn total_of_maturity(lines: [Line], rates: Rates, maturity: Maturity) -> Totals {
  spec own = lines.filter(line => {
    maturity == if line.weighed_in is none { line.part.maturity } else { Maturity.weighed }
  })

  claim result.basic == counting.grams_in(own)
  claim result.basic + result.allowance == own.sum(line => with_growth(line, rates))

  total(lines.filter(line => line.maturity() == maturity), rates)
}
