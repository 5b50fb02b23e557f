// Finds nearly the fewest patients that would meet some goals, if patients could be split.
//
// It begins with every combination full. Each step holds the best weights fixed, and finds the
// cheapest sizes with which those weights meet the goals. That comes down to a price for each goal:
// a combination's worth is the sum of its gains times their prices, and its size is multiplied by
// the root of its worth. The new sizes have better weights still, so the total keeps falling.
import ./problem { Problem }
import ./rough_fit { RoughFit }
import ./slopes { Slope }

// `sizes` meets the goals, and has a positive number for each combination in the problem's room.
// `gathered` is like it, with its patients in fewer combinations, but only floats have checked it.
// No plan has fewer patients than `lower_bound`, which is close to their total unless the descent
// ran out of steps.
pub data Relaxed { sizes: List<F64>, gathered: List<F64>, lower_bound: F64 }

// How far the total may be above the lower bound, as a share of the total or of one patient. This
// is well inside the 10% that a plan is allowed.
const tolerance = 0.05
const rough_tolerance = 0.015

// A size of 0 could never grow again, so this share of the total is spread over all combinations.
const reserve = 0.005

// A size below this stands for no group at all.
const negligible = 1e-7

// Nearly every descent ends within this many steps. Settling the prices can make a step over ten
// times the work, and only a descent that circles needs it, so it's kept for the steps after these.
const quick_steps = 300

// Each step goes on from the last one's prices, so it needn't finish settling them. This bounds its
// work.
const most_settling_rounds = 10

// Prices are settled once a pass moves them by no more than this share of their total. They're only
// found to within `price_precision`, so a much smaller drift would just be noise.
const settled_drift = 1e-5
const price_precision = 1e-6

// If no price is falling, nothing else would stop a move along the drift. This many times the least
// drift that's followed is already ten times the prices' total.
const most_drift_multiple = 1e6

// Any discount on the prices gives a true lower bound, so we take the better of two. A larger one
// forgives more, but lowers the bound by about its own share of the total. So the small one leaves
// a bound that can come within `rough_tolerance`, and the large one within `tolerance`.
const small_discount = 1.003
const large_discount = 1.03

// How long to spend on gathering the patients into fewer groups, which takes most of the time.
// It's `thorough` for a plan that's made from nothing. It's `brief` for mending a plan in batches,
// since that starts from one that's gathered already.
pub table Gathering | steps: Int {
  thorough          | 600
  brief             | 60
}

// `costs` has what a patient costs in each combination, and `prices` has a number for each goal.
type Descent {
  room: List<F64>,
  sizes: List<F64>,
  costs: List<F64>,
  prices: List<F64>,
  steps_taken: Int = 0,
}

// Sizes that meet the goals, and a number of patients that no plan is below.
data Bracket { sizes: List<F64>, lower_bound: F64 }

// The problem has to have a plan. `most_steps` is for each of the descent's two parts, in floats
// and then exact.
pub fn solve(problem: Problem, gathering: Gathering, most_steps: Int = 500) -> Relaxed {
  room = problem.room.map(space => F64(space.size))
  var descent = Descent {
    room,
    sizes: room,
    costs: List.filled(room.size, 1.0),
    prices: List.filled(problem.goals.size, 0.0),
  }

  // Floats usually do all the work, and then one exact step confirms it.
  rough = RoughFit(problem)
  _ = descent.run(most_steps, rough_tolerance, sizes => rough.slopes(sizes))
  found = descent.run(most_steps, tolerance, sizes => slopes.exact(problem, sizes))
  Relaxed {
    sizes: found.sizes,
    gathered: descent.gathered(rough, gathering.steps),
    lower_bound: found.lower_bound,
  }
}

// Stops at sizes that meet the goals and are close to a lower bound. If it runs out of steps first,
// it returns the last sizes that met them. All of the room always does.
fn Descent.run(
  edit self,
  steps: Int,
  closeness: F64,
  slopes_at: fn([F64]) -> List<Slope>,
) -> Bracket {
  var best = Bracket { sizes: @room, lower_bound: 0.0 }
  for _ in 0..steps {
    found = slopes_at(@sizes)
    total = @sizes.sum()
    least = reserve * max(total, 1.0) / F64(@sizes.size)
    is_met = found.all(slope => slope.slack >= 0.0)
    if is_met and @steps_taken >= quick_steps { @settle_prices(found, least) }
    next = @step(found, least)
    @steps_taken += 1
    if is_met {
      saving = min(@most_saving(found, small_discount), @most_saving(found, large_discount))
      best = Bracket { sizes: copy @sizes, lower_bound: max(best.lower_bound, total - saving) }
      if saving <= closeness * max(total, 1.0) { break }
    }

    @sizes = next
  }

  best
}

// The descent spreads patients over all the combinations that are about as good, which would make a
// plan of hundreds of tiny groups. This goes on with a charge for each group, which its patients
// share, so that large groups grow and small ones fade. It returns the sizes that round up the
// best. The constants here only affect how neat the plan is, and were found by trial.
fn Descent.gathered(take self, rough: RoughFit, steps: Int) -> List<F64> {
  var best = @sizes, charge = 0.03
  growth = (max(@sizes.sum() * 0.1, 1.0) / charge).pow(1.0 / F64(steps))
  for _ in 0..steps {
    for index, size in @sizes {
      // Ties go to early combinations, and a little scatter sets apart those that are neighbors.
      lateness = F64(index) / F64(@sizes.size) + F64(index * 61 % 97) / 970.0
      @costs[index] = (1.0 + charge / size) * (1.0 + 0.01 * lateness)
    }

    @sizes = @step(rough.slopes(@sizes), negligible / 2.0)
    if burden(@sizes) <= burden(best) { best = @sizes }
    charge *= growth
  }

  best
}

// The patients after rounding up, with 0.35% more each time that the number of groups doubles.
fn burden(sizes: [F64]) -> F64 {
  groups = sizes.filter(size => size >= negligible)
  groups.sum(size => size.ceil()) * F64(groups.size).pow(0.005)
}

// Sets the prices, and returns the sizes that follow. The second pass only raises prices, which
// only raises sizes, so it leaves every goal met.
fn Descent.step(edit self, found: [Slope], least: F64) -> List<F64> {
  @set_prices(found, least, may_fall: true)
  @set_prices(found, least, may_fall: false)
  worths = @worths(found)
  List.filled_by(@sizes.size, index => @resized(index, worths[index], least))
}

// Gives each goal in turn the least price that meets it.
fn Descent.set_prices(edit self, found: [Slope], least: F64, may_fall: Bool) {
  for goal, slope in found {
    if may_fall { @prices[goal] = 0.0 }
    worths = @worths(found)
    @prices[goal] += least_price(price => @slack_used(slope, worths, price, least) <= slope.slack)
  }
}

// If some goals gain from nearly the same combinations, a pass moves only a little of the price
// from one to another. The prices then lag behind the sizes, and the two can circle forever. So
// this sees which way a pass moves the prices, and follows that as far as it helps.
fn Descent.settle_prices(edit self, found: [Slope], least: F64) {
  for _ in 0..most_settling_rounds {
    // The first pass makes up for the last move, which would hide the drift.
    @set_prices(found, least, may_fall: true)
    before = copy @prices
    @set_prices(found, least, may_fall: true)
    drift = List.filled_by(found.size, goal => {
      if @prices[goal] > 0.0 { @prices[goal] - before[goal] } else { 0.0 }
    })

    if drift.sum(change => change.abs()) <= settled_drift * @prices.sum() { return }
    @follow(drift, found, least)
  }
}

// Moves the prices by a multiple of `drift`, which is found as if it were the price of one blend of
// the goals. No price goes below 0.
fn Descent.follow(edit self, drift: [F64], found: [Slope], least: F64) {
  var blend = Slope { slack: 0.0, gains: List.filled(@sizes.size, 0.0) }
  var furthest = most_drift_multiple
  for goal, slope in found {
    blend.slack += drift[goal] * slope.slack
    for index, gain in slope.gains { blend.gains[index] += drift[goal] * gain }
    if drift[goal] < 0.0 { furthest = min(furthest, @prices[goal] / -drift[goal]) }
  }

  worths = @worths(found)
  multiple = least_price(tried => {
    tried >= furthest or @slack_used(blend, worths, tried, least) <= blend.slack
  })

  for goal, change in drift { @prices[goal] = max(@prices[goal] + multiple * change, 0.0) }
}

fn Descent.worths(self, found: [Slope]) -> List<F64> {
  var worths = List.filled(@sizes.size, 0.0)
  for goal, slope in found {
    if @prices[goal] == 0.0 { continue }
    for index, gain in slope.gains { worths[index] += @prices[goal] * gain }
  }

  worths
}

fn Descent.resized(self, index: Size, worth: F64, least: F64) -> F64 {
  min(max(@sizes[index] * (worth / @costs[index]).sqrt(), least), @room[index])
}

// How much the variance of a goal's present weights would rise, if its price were higher by `rise`.
// Adding up the changes loses no digits to the combinations that stay full.
fn Descent.slack_used(self, slope: Slope, worths: [F64], rise: F64, least: F64) -> F64 {
  var used = 0.0
  for index, gain in slope.gains {
    next = @resized(index, worths[index] + rise * gain, least)
    used += gain * @sizes[index] * (@sizes[index] - next) / next
  }

  used
}

// Returns a price that fills every combination that helps, if no price is enough.
fn least_price(is_enough: fn(F64) -> Bool) -> F64 {
  if is_enough(0.0) { return 0.0 }
  var low = 1e-30, high = 1e200
  while high > low * (1.0 + price_precision) {
    middle = low.sqrt() * high.sqrt()
    if is_enough(middle) { high = middle } else { low = middle }
  }

  high
}

// No plan has more than this many patients fewer, whatever the prices and the `discount` on them.
// Variance is convex in the sizes, so a change that loses more worth than the slack has would miss
// a goal. A discount forgives combinations with much room for being worth a little more than 1.
fn Descent.most_saving(self, found: [Slope], discount: F64) -> F64 {
  total = @sizes.sum()
  var saving = 0.0
  for goal, slope in found { saving += @prices[goal] / discount * slope.slack }
  for index, worth in @worths(found) {
    profit = worth / discount - 1.0
    best = if profit > 0.0 { min(@room[index], total) } else { 0.0 }
    saving += profit * (best - @sizes[index])
  }

  saving
}
