// Searches for the beat descriptions that are likeliest to be cheap. Nothing here affects whether
// a phrase is restored correctly, and the caller finds out what each description really costs.
import ./beat {
  Beat, Cycle, Drift, Spot, Tempo, figures_of, max_cycle, nearest_tempo, period_of, tempo_count,
  whole_beat,
}
import ./habits { Habits }
import ./late_foot { lean_in, without_lean }
import ./pulse { Pulse }
import ./strength
import ./strikes { Strike }
import ./transcriber { Guess, Transcriber }

// Fewer strikes than this can't pay for a tempo.
const fewest_strikes = 4

// Every guess is tried on a phrase's opening strikes, and the best few on the whole of it.
const opening_size = 24
const period_count = 8
const finalist_count = 3
const result_count = 2

// A guess that's this many bits behind the best is dropped.
const margin = F32(10)

// If one foot takes all the off-beats, some of a swing is learned as a lean. So the search ignores
// one of up to this many microseconds, or the next swing could be taken for straight eighths.
const doubtful_lean = 7_500

// A lean that hasn't been learned is only tried if it's over this many microseconds.
const harmless_lean = 2_500

// The distances between strikes are counted in bins of this many microseconds. There are bins up to
// and including the slowest beat's, one for a dancer who drags it, and two more for that one's
// height.
const bin_width = 16_384
const slowest_period = 1_510_000
const bin_count = slowest_period / bin_width + 4

// An array's size can't come from a call, so this ties the bins to the tempos.
expect period_of(tempo_count - 1) <= slowest_period

// What's known of the dancer. `spread` is how far strikes usually are from the beat, in
// microseconds.
pub data Dancer { habits: Habits, spread: Int, last_tempo: Tempo }

type Trial { guess: Guess, price: F32, spots: List<Spot> }

// What all of a phrase's guesses are tried and priced with.
type Search { transcriber: Transcriber, accents: List<F32>, last_tempo: Tempo }

// The best guesses at how a phrase opens, once this lean is taken out of it.
type Opening { lean: Int, finalists: List<Trial> }

fn Opening.price(self) -> F32 { @finalists[0].price }

pub fn find_beats(logged: [Strike], dancer: Dancer) -> List<Beat> {
  if logged.size < fewest_strikes { return [] }
  search = Search {
    transcriber: Transcriber.new(dancer.habits, dancer.spread),
    accents: accents_of(logged),
    last_tempo: dancer.last_tempo,
  }

  Opening { lean, finalists } = search.best_opening(logged, dancer.habits.lean(:left))
  strikes = without_lean(logged, lean)
  var guesses = finalists.map(trial => (trial.guess, Drift.loose))
  guesses.push((finalists[0].guess, :drifting))
  search.best_trials(strikes, guesses, result_count)
    .map(trial => polish(strikes, trial.guess, trial.spots, dancer.habits))
}

// Tries the phrase with no lean, with the one that has been learned, and with the one that it
// shows.
fn Search.best_opening(self, logged: [Strike], learned: Int) -> Opening {
  var best = @opening(logged, 0)
  if learned.abs() > doubtful_lean {
    rival = @opening(logged, learned)

    // This is the one that the strikes will be predicted with, so it's given a start.
    if rival.price() < best.price() + margin { best = rival }
  }

  // A lean is learned slowly, and hardly at all from beats that take it for a rhythm.
  unlearned = lean_in(without_lean(logged, best.lean), best.finalists[0].guess.period)
  if unlearned.abs() > harmless_lean {
    rival = @opening(logged, best.lean + unlearned)
    if rival.price() < best.price() { best = rival }
  }

  best
}

fn Search.opening(self, logged: [Strike], lean: Int) -> Opening {
  first = without_lean(logged.first_items(opening_size), lean)
  guesses = first_guesses(first, @last_tempo).map(guess => (guess, Drift.loose))
  Opening { lean, finalists: @best_trials(first, guesses, finalist_count) }
}

// Returns at most `count` different transcriptions, cheapest first.
fn Search.best_trials(
  self,
  strikes: [Strike],
  guesses: [(Guess, Drift)],
  count: Size,
) -> List<Trial> {
  var best = List<Trial>()
  for (guess, drift) in guesses {
    budget = (best.first()?.price else F32.infinity()) + margin
    upfront = guess_price(guess, @last_tempo)
    found = @transcriber.transcribe(strikes, guess, drift, budget - upfront) else continue
    spots = @transcriber.spots(strikes, found)
    price = found.price + upfront + accent_price(spots, @accents)
    if price > budget or best.any(trial => trial.spots == spots) { continue }
    best.insert(best.count(trial => trial.price <= price), Trial { guess, price, spots })
    best.truncate(count)
  }

  limit = best[0].price + margin
  best.retain(trial => trial.price <= limit)
  best
}

// Dancers mostly keep their tempo, stay near 120 beats a minute, and start on the beat.
fn guess_price(guess: Guess, last_tempo: Tempo) -> F32 {
  octaves = F32(guess.period) / 500_000.0 - 500_000.0 / F32(guess.period)
  is_new = (guess.period - period_of(last_tempo)).abs() > guess.period / 16
  3.0 * octaves * octaves
    + (if is_new { 3.0 } else { 0.0 })
    + if guess.lead_in > 0 { 2.0 } else { 0.0 }
}

// How many levels louder than the phrase's mean each strike is.
fn accents_of(strikes: [Strike]) -> List<F32> {
  mean = F32(strikes.sum(strike => Int(strength.to_level(strike.strength)))) / F32(strikes.size)
  strikes.map(strike => F32(strength.to_level(strike.strength)) - mean)
}

// Loud strikes tend to be on the beat, so one that isn't is charged for.
fn accent_price(spots: [Spot], accents: [F32]) -> F32 {
  var price = F32(0)
  for at, spot in spots {
    price += (if spot.slot == 0 { -accents[at] } else { accents[at] }).clamp(0.0, 4.0) / 5.0
  }

  price
}

// Pairs each likely period with each of the first few strikes as the first that's on the beat.
fn first_guesses(strikes: [Strike], last_tempo: Tempo) -> List<Guess> {
  var guesses = List<Guess>()
  periods = likely_periods(strikes, period_of(last_tempo))
  for strike in strikes.first_items(4) {
    wait = strike.time - strikes[0].time
    for period in periods {
      if wait == 0 { guesses.push_unique(Guess { period, lead_in: 0 }) }
      if period / 8 < wait < period * 7 / 8 {
        guesses.push(Guess { period, lead_in: period - wait })
      }
    }
  }

  guesses
}

// Whatever the swing, many strikes are just one beat apart. So the commonest distances between
// strikes are the likeliest periods.
fn likely_periods(strikes: [Strike], last_period: Int) -> List<Int> {
  var votes = [0; bin_count], sums = [0; bin_count]
  for at, from in strikes {
    for to in strikes[at + 1..] {
      distance = to.time - from.time
      if distance >= bin_count * bin_width { break }
      votes[distance / bin_width] += 1
      sums[distance / bin_width] += distance
    }
  }

  var heights = [0; bin_count]
  for bin in 2..bin_count - 2 {
    heights[bin] =
      votes[bin - 2] + 2 * votes[bin - 1] + 3 * votes[bin] + 2 * votes[bin + 1] + votes[bin + 2]
  }

  var peaks = List<(Int, Int)>()
  for bin in period_of(0) / bin_width..bin_count - 2 {
    if heights[bin] <= heights[bin - 1] or heights[bin] < heights[bin + 1] { continue }
    period = sums[bin - 2..bin + 3].sum() / votes[bin - 2..bin + 3].sum()
    is_familiar = (period - last_period).abs() < period / 16
    peaks.push((-heights[bin] * if is_familiar { 2 } else { 1 }, period))
  }

  peaks.sort()
  var periods = peaks.first_items(period_count).map(peak => peak.1)
  if periods.all(period => (period - last_period).abs() > period / 32) { periods.push(last_period) }
  periods
}

// Chooses the tempo, drift and cycle that suit these spots.
fn polish(strikes: [Strike], guess: Guess, spots: [Spot], habits: Habits) -> Beat {
  positions = spots.map(spot => habits.position(spot.division, spot.slot))
  var best = (Int.max_value(), nearest_tempo(guess.period), Drift.steady)
  for drift in Drift.all {
    size = min(strikes.size, fitted_count(drift))
    tempo = nearest_tempo(fitted_period(strikes[..size], spots, positions) else guess.period)
    miss = total_miss(strikes, spots, positions, period_of(tempo), drift)
    if miss < best.0 { best = (miss, tempo, drift) }
  }

  Beat { tempo: best.1, drift: best.2, cycle: best_cycle(strikes, spots), spots }
}

// How many of a phrase's first strikes its tempo is fitted to. Any beat needs a bar or two of them,
// to even out their jitter. The less a beat can stretch, the longer it's held to that tempo, so the
// more it needs: 40 if it's steady, and from 19 down to 16 otherwise.
fn fitted_count(drift: Drift) -> Int { 16 + 96 / drift.stretch }

// The slope of the straight line that best fits the times, unless they're all on one spot.
fn fitted_period(strikes: [Strike], spots: [Spot], positions: [Int]) -> Int? {
  var beats = 0.0, times = 0.0, squares = 0.0, products = 0.0
  for at, strike in strikes {
    beat = F64(spots[at].beat) + F64(positions[at]) / F64(whole_beat)
    time = F64(strike.time - strikes[0].time)
    beats += beat
    times += time
    squares += beat * beat
    products += beat * time
  }

  if spots[0] == spots[strikes.size - 1] { return none }
  count = F64(strikes.size)
  ((count * products - beats * times) / (count * squares - beats * beats)).to_int()
}

// How far in all the strikes are from where a pulse expects them.
fn total_miss(
  strikes: [Strike],
  spots: [Spot],
  positions: [Int],
  period: Int,
  drift: Drift,
) -> Int {
  var pulse = Pulse.new(strikes[0].time, positions[0], period, drift), total = 0
  for at in 1..strikes.size {
    if spots[at] == spots[at - 1] { continue }
    pulse.advance(spots[at].beat - spots[at - 1].beat)
    lateness = strikes[at].time - pulse.time_of(positions[at])
    total += lateness.abs()
    _ = pulse.hear(lateness)
  }

  total
}

// The cycle at which the beats' figures and strengths are most alike.
fn best_cycle(strikes: [Strike], spots: [Spot]) -> Cycle {
  figures = figures_of(spots)
  var levels = List.filled(figures.size, 0)
  for at, spot in spots { levels[spot.beat] += strength.to_level(strikes[at].strength) }

  var best: Cycle = 4, best_price = Int.max_value()
  for cycle in 1..=max_cycle {
    // In sixteenths of a bit. Four beats to a bar is the most usual, so it's given a start.
    var price = if cycle == 4 { 0 } else { 80 }
    for at, figure in figures {
      price += if at < cycle {
        48
      } else if figure != figures[at - cycle] {
        64
      } else {
        min(2 * (levels[at] - levels[at - cycle]).abs(), 32)
      }
    }

    if price < best_price { (best, best_price) = (cycle, price) }
  }

  best
}
