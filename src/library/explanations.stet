// Tries each explanation of a tank's gains for one start of the error, prices it, and chooses one.
//
// Every explanation has the pump's error and some drift. They differ in what else is wrong with the
// tank. Blaming more can only fit better, so each extra cause has a cost, which is added to the
// misfit. The lowest misfit wins.
import ./least_squares { Bias, Equations, Solution, usual_bias, usual_leak }

const leak_cost = 4.0  // Most tanks don't leak.
const bias_cost = 4.0  // Most dips and dockets are right.

// What an exact fit still pays for a leak, which is too little to choose between two starts. It
// pays more for wrong dips, so that they never outdo an exact answer from the dips as they are.
const least_leak_cost = 0.001
const least_dips_cost = 0.01

// The records can't tell high dips from a leak or the dockets, if the misfits are this close.
const close_misfit = 6.0

pub const min_deliveries = 3  // Fewer don't show that the dips read low.

// An explanation can be a rival of the best if its misfit is within its margin. It takes a leak and
// generous dockets together to mimic high dips, so that pair's margin covers its second cost.
pub table Explanation | has_leak: Bool | bias: Bias | rival_margin: F64 {
  error_alone         | false          | :neither   | close_misfit
  leak                | true           | :neither   | close_misfit
  dips                | false          | :dips      | close_misfit
  leak_and_dips       | true           | :dips      | close_misfit
  dockets             | false          | :dockets   | close_misfit
  leak_and_dockets    | true           | :dockets   | close_misfit + bias_cost
}

pub data Fit {
  explanation: Explanation,
  solution: Solution,
  misfit: F64,  // minus twice the log of the likelihood, with the costs, so lower is better
}

pub fn Fit.has_leak(self) -> Bool { @explanation.has_leak }

pub fn Fit.has_high_dips(self) -> Bool { @explanation.bias is :dips and @solution.surplus > 0 }

pub data Choice {
  best: Fit,
  unbiased: Fit,  // the best that takes the dips and the dockets as they are
  strength: F64,  // the best fit's, or its closest rival's if that's less
}

// Takes one start's equations, for each shape of noise.
pub fn choose(all_equations: [Equations]) -> Choice {
  var fits = List<Fit>()
  for equations in all_equations {
    for explanation in Explanation.all {
      if explanation.fit_to(equations) is some(fit) { fits.push(fit) }
    }
  }

  unbiased = best_of(fits.filter(fit => fit.explanation.bias is :neither))
    else panic("the error alone is never ruled out")
  best = best_of(fits) else panic("there are fits")
  rival = best_of(fits.filter(fit => fit.is_rival_of(best))) else best
  Choice { best, unbiased, strength: min(best.solution.strength, rival.solution.strength) }
}

fn best_of(fits: [Fit]) -> Fit? { fits.min_by(fit => fit.misfit) }

// Returns none if the records rule this explanation out.
fn Explanation.fit_to(self, equations: Equations) -> Fit? {
  if @bias is :dockets and equations.deliveries == 0 { return none }
  solution = equations.solve(@bias, @has_leak)

  // As gains, these would explain away an error that's older than the dips. So they have to be
  // losses, unless there are deliveries to show that the dips read low. low_dips.stet has the rest
  // of that case.
  if @has_leak and not (solution.leak > 0) { return none }
  if @bias is :dips and not (solution.surplus > 0) and equations.deliveries < min_deliveries {
    return none
  }

  Fit { explanation: self, solution, misfit: @priced(solution) + equations.shape_misfit }
}

// A leak and wrong dips cost more if they're large. But records that one explains exactly leave no
// room for that doubt, so it never costs more than what's left unexplained.
fn Explanation.priced(self, solution: Solution) -> F64 {
  leak_size = (solution.leak / usual_leak).powi(2)
  dips_size = if @bias is :dips { (solution.surplus / usual_bias).powi(2) } else { 0.0 }
  unexplained = solution.left_over - leak_size - dips_size
  for_leak = if @has_leak { unexplained.clamp(least_leak_cost, leak_cost + leak_size) } else { 0.0 }
  for_bias = match @bias {
    :neither => 0.0
    :dips => unexplained.clamp(least_dips_cost, bias_cost + dips_size)
    :dockets => bias_cost
  }

  solution.noise_misfit + unexplained + for_leak + for_bias
}

// Mistaking high dips for a leak or generous dockets, or the reverse, can leave a gain that isn't
// there. So if either would do, the gain has to be strong with both.
fn Fit.is_rival_of(self, best: Fit) -> Bool {
  (@blames_high_dips_unlike(best) or best.blames_high_dips_unlike(self))
    and @misfit <= best.misfit + @explanation.rival_margin
}

// The other blames the dockets, or a leak that this one doesn't need.
fn Fit.blames_high_dips_unlike(self, other: Fit) -> Bool {
  @has_high_dips() and (other.explanation.bias is :dockets or other.has_leak() and not @has_leak())
}
