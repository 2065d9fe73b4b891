// Growth allowances, and the totals that they go into.
import ./counting { Line }
import ./parts { Id, Maturity }

pub type Tenths = Decimal(1)
pub type Percent = Tenths where 0 <= it <= 100, "Enter a percentage from 0 to 100."

// The percentage that's added to a mass, by how well that's known.
pub data Rates { estimated: Percent, calculated: Percent, weighed: Percent }
  where weighed <= calculated <= estimated

pub const usual_rates = Rates { estimated: 10, calculated: 4, weighed: 0.5 }

pub fn Rates.of_maturity(self, maturity: Maturity) -> Percent {
  claim if maturity == :estimated { result == @estimated }
  claim if maturity == :calculated { result == @calculated }
  claim if maturity == :weighed { result == @weighed }

  match maturity {
    :estimated => @estimated
    :calculated => @calculated
    :weighed => @weighed
  }
}

// Returns the allowance on a mass, to the nearest gram.
pub fn Rates.allowance(self, grams: Int, maturity: Maturity) -> Int {
  require grams >= 0
  claim -500 < result * 1000 - grams * @of_maturity(maturity).units <= 500
  claim 0 <= result <= grams

  (grams * @of_maturity(maturity).units + 500) / 1000
}

pub proof fn knowing_more_never_adds_allowance(rates: Rates, grams: Size) {
  claim rates.allowance(grams, :calculated) <= rates.allowance(grams, :estimated)
  claim rates.allowance(grams, :weighed) <= rates.allowance(grams, :calculated)
}

// A line's mass with its allowance.
pub fn Rates.predicted(self, line: Line) -> Int {
  claim result == with_growth(line, self)

  line.grams + @allowance(line.grams, line.maturity())
}

pub spec fn with_growth(line: Line, rates: Rates) -> Int {
  (line.grams * (1000 + rate_for(line, rates).units) + 500) / 1000
}

pub spec fn predicted_in(lines: [Line], rates: Rates) -> Int {
  lines.sum(line => with_growth(line, rates))
}

// Whatever has been on a scale, alone or in an assembly, gets the rate for weighed parts. This
// shares no helper with the code, so that a wrong rate can't be on both sides of a claim.
spec fn rate_for(line: Line, rates: Rates) -> Percent {
  if line.weighed_in is not none or line.part.maturity == :weighed { return rates.weighed }
  if line.part.maturity == :calculated { rates.calculated } else { rates.estimated }
}

pub proof fn weighing_an_assembly_never_adds_allowance(line: Line, rates: Rates, assembly: Id) {
  claim with_growth(Line { ..line, weighed_in: assembly }, rates) <= with_growth(line, rates)
}

// In grams. The basic mass is what's known or thought today, before any allowance.
pub data Totals { basic: Int = 0, allowance: Int = 0 }

pub fn Totals.predicted(self) -> Int { @basic + @allowance }

pub fn total(lines: [Line], rates: Rates) -> Totals {
  claim result.basic == counting.grams_in(lines)
  claim result.basic + result.allowance == lines.sum(line => with_growth(line, rates))
  claim result.predicted() == lines.sum(line => with_growth(line, rates))

  var totals = Totals {}
  for line in lines {
    totals.basic += line.grams
    totals.allowance += rates.allowance(line.grams, line.maturity())
  }

  totals
}

pub fn total_of_maturity(lines: [Line], rates: Rates, maturity: Maturity) -> Totals {
  spec own = lines.filter(line => {
    maturity == if line.weighed_in is none { line.part.maturity } else { Maturity.weighed }
  })

  claim result.basic == counting.grams_in(own)
  claim result.basic + result.allowance == own.sum(line => with_growth(line, rates))

  total(lines.filter(line => line.maturity() == maturity), rates)
}
