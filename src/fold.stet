// Folds a sequence into loops, from the outside in.
//
// Each round looks for runs with longer periods, prices them, and has `choose` pick the cheapest
// mix of all the runs so far. Pricing a run folds its body, which is how loops come to nest. The
// body comes from the run's pattern and not from the input, so an exception in one row doesn't stop
// the inner loop from being found.
//
// That search can take the edge between two panoramas for a few exceptions. So the whole plan also
// goes to `nests`, which allows none, and the result is the best mix of the two by their real
// bytes.
import ./budget { Budget }
import ./choose { Boundary, Choice, Offer }
import ./encoder
import ./layout { Piece, Program }
import ./nests
import ./packet { Depth }
import ./pattern
import ./plain { Plain }
import ./run { Run }
import ./seeds { Folded, Landmark, Seed }
import ./sequence { Sequence }

// Each round tries lags up to this many times longer than the last round's.
const lag_growth = 4

// A round stops following seeds, and then stops pricing them, once it has looked at each command
// this many times. Otherwise input that's nearly regular at every period would take quadratic time.
const work_per_command = 16
const work_for_inner_round = 20_000
const work_for_outermost_round = 2_000_000
const lags_that_share = 8

fn work_allowance(commands: Sequence) -> Int {
  least = if commands.is_whole_plan() { work_for_outermost_round } else { work_for_inner_round }
  least + work_per_command * commands.size()
}

// Returns the commands as a program whose loops nest no more than `levels` deep.
pub fn fold(commands: Sequence, levels: Depth) -> Program {
  claim result.depth <= levels

  // A program with loops is smaller than the plain commands, and one with none is no larger.
  claim result.bytes.size + min(result.depth, 1) <= Plain.new(commands).bytes.size
  claim if levels == 0 { result.bytes == Plain.new(commands).bytes }

  var search = Search.new(commands, levels)
  if levels == 0 { return layout.write(search.plain, [], search.work) }

  var pieces = List<Piece>()
  for chosen in search.find_loops() { pieces.push(search.piece_of(chosen)) }

  if commands.is_whole_plan() {
    exact = nests.find(commands, search.plain, levels, pieces, edit search.work)
    pieces = layout.best_of(search.plain, pieces, exact)
  }

  layout.write(search.plain, pieces, search.work)
}

// An offer is one run, divided into turns from one slot.
data Origin { run: Size, first_slot: Int }

// A run that has no price yet. Its promise is the most that it could save, divided by its period.
data Prospect { run: Run, alignments: List<Alignment>, promise: F64 }

// One way to divide a run into turns. Its body has to cost less than `saving` to be any use.
data Alignment { first_slot: Int, boundaries: List<Boundary>, saving: Int }

// A chosen loop is the stretch of a run between two slots.
data Loop { run: Size, first_slot: Int, end_slot: Int, place: Folded }

type Search {
  commands: read Sequence,
  levels: Depth,
  plain: Plain,
  runs: List<Run> = [],
  prospects: List<Prospect> = [],
  offers: List<Offer> = [],
  origins: List<Origin> = [],  // One for each offer.

  // For each period, and each block of that many commands, how far the runs that pass through the
  // block reach. Runs with weak evidence are kept apart, since they mustn't hide better ones.
  reaches: Map<(Size, Bool), List<Int>> = Map(),
  work: Int = 0,
}

fn Search.new(commands: Sequence, levels: Depth) -> Search {
  Search { commands, levels, plain: Plain.new(commands), work: commands.size() }
}

fn Search.find_loops(edit self) -> List<Loop> {
  commands = @commands
  var loops = List<Loop>(), bytes = @plain.bytes.size, items = seeds.landmarks(commands, [])
  var first_lag = 1, last_lag = lag_growth

  // That's enough rounds to reach the longest lag, and then one for each level.
  for _ in 0..u64(commands.size()).bit_width() / 2 + @levels {
    if first_lag > 1 and 2 * first_lag > items.size { break }
    offers_before = @offers.size
    @follow_lags(items, first_lag, min(last_lag, items.size / 2))
    if first_lag == 1 { @follow_patches(loops) }
    @price_prospects()
    first_lag = last_lag + 1
    last_lag = min(last_lag * lag_growth, commands.size())
    if @offers.size == offers_before { continue }

    selection = choose.cheapest(@plain.offsets, @offers)
    if selection.bytes < bytes {
      // The items are new, so the short lags are worth another look.
      (loops, bytes) = (selection.loops.map(choice => @loop_of(choice)), selection.bytes)
      items =
        seeds.landmarks(commands, loops.filter(each => @is_tidy(each)).map(each => each.place))
      first_lag = 1
    }
  }

  loops
}

fn Search.loop_of(self, choice: Choice) -> Loop {
  boundaries = @offers[choice.offer].boundaries
  origin = @origins[choice.offer]
  found = @runs[origin.run]
  period = found.pattern.period
  end_slot = origin.first_slot + choice.last_boundary * period
  end = boundaries[choice.last_boundary].at - found.extras_before(end_slot)
  Loop {
    run: origin.run,
    first_slot: origin.first_slot + choice.first_boundary * period,
    end_slot,
    place: Folded { start: boundaries[choice.first_boundary].at, end, period },
  }
}

// A loop that's mostly patches has begun and ended by chance, so its edges would be no guide to
// longer periods.
fn Search.is_tidy(self, chosen: Loop) -> Bool {
  edits = @runs[chosen.run].edits_between(chosen.first_slot, chosen.end_slot)
  4 * edits.size <= chosen.place.end - chosen.place.start
}

fn Search.follow_lags(edit self, items: [Landmark], first_lag: Size, last_lag: Size) {
  commands = @commands
  var budget = Budget.new(work_allowance(commands), commands.size())
  for lag in first_lag..=last_lag {
    if budget.is_spent() { return }

    // Each lag gets only a share, so that false leads at short lags can't starve the longer ones.
    budget.ration(min(last_lag + 1 - lag, lags_that_share))
    probed = seeds.each_at_lag(commands, items, lag, seed => @follow_within(edit budget, seed))
    budget.charge(probed, 0, commands.size())
    @work += probed
  }
}

fn Search.follow_patches(edit self, loops: [Loop]) {
  var found = List<Seed>()
  for each in loops {
    edits = @runs[each.run].edits_between(each.first_slot, each.end_slot)
    seeds.each_among_patches(@commands, edits, each.end_slot, seed => found.push(seed))
  }

  var budget = Budget.new(work_allowance(@commands) / 4, @commands.size())
  for seed in found { @follow_within(edit budget, seed) }
}

fn Search.follow_within(edit self, edit budget: Budget, seed: Seed) {
  if not budget.allows(seed.start) { return }
  work_before = @work
  (start, end) = @follow(seed) else (seed.start, seed.start)
  budget.charge(@work - work_before, start, max(end, seed.start + 2 * seed.period))
}

// Grows a seed into a run, and lists it as a prospect, unless an earlier run has covered it.
// Returns where the run begins and ends, if there is one.
fn Search.follow(edit self, seed: Seed) -> (Int, Int)? {
  if @is_covered(seed, is_weak: false) { return none }
  turns = pattern.similar_turns(@commands, seed.start, seed.period)
  @work += turns * seed.period
  if turns < 2 { return none }

  guess = pattern.fit(@commands, seed.start, seed.period, turns)
  is_weak = turns == 2 or guess.has_loose_terms()
  if is_weak and @is_covered(seed, is_weak) { return none }

  var found = run.follow(@commands, guess, seed.start)
  @work += found.work
  if turns < pattern.voting_turns and found.refitted(@commands) is some(other) {
    @work += other.work
    if other.is_cleaner_than(found) { found = other }
  }

  @cover(found, is_weak)

  patch_bytes = found.patch_bytes(@commands)
  var alignments = List<Alignment>(), best = 0
  for first_slot in found.first_slots() {
    boundaries = found.boundaries(first_slot, patch_bytes)
    saving = @best_saving(boundaries)
    if boundaries.size < 3 or saving <= encoder.loop_size(2, 1) { continue }
    alignments.push(Alignment { first_slot, boundaries, saving })
    best = max(best, saving)
  }

  extent = (found.whole.start.at, found.whole.end.at)
  if not alignments.is_empty() {
    @prospects.push(Prospect { run: found, alignments, promise: F64(best) / F64(seed.period) })
  }

  extent
}

fn Search.is_covered(self, seed: Seed, is_weak: Bool) -> Bool {
  @reaches.get((seed.period, is_weak)) is some(reaches)
    and reaches[seed.start / seed.period] >= seed.start + 2 * seed.period
}

fn Search.cover(edit self, found: Run, is_weak: Bool) {
  period = found.pattern.period
  blocks = @commands.size().ceil_div(period)
  edit reaches = @reaches.get_or_insert_by((period, is_weak), () => List.filled(blocks, 0))
  end = found.solid.end.at
  for block in found.solid.start.at / period..end.ceil_div(period) {
    reaches[block] = max(reaches[block], end)
  }
}

// Turns this round's prospects into offers. Folding a body is the costly part of the search, so
// those that promise the most go first, in case the work runs out.
fn Search.price_prospects(edit self) {
  var prospects = replace(edit @prospects, [])
  prospects.sort_by(each => -each.promise)
  var budget = Budget.new(work_allowance(@commands), @commands.size())
  for prospect in take prospects {
    (start, end) = (prospect.run.whole.start.at, prospect.run.whole.end.at)
    if not budget.allows((start + end) / 2) { continue }
    work_before = @work
    @price(prospect)
    budget.charge(@work - work_before, start, end)
  }
}

// The price is that of the body near the seed, which may be a few bytes off for the turns that are
// chosen.
fn Search.price(edit self, take prospect: Prospect) {
  offers_before = @offers.size
  period = prospect.run.pattern.period
  for alignment in take prospect.alignments {
    body = fold(prospect.run.pattern.body(alignment.first_slot.floor_mod(period)), @levels - 1)
    @work += body.work
    fixed_bytes = encoder.loop_size(alignment.boundaries.size - 1, body.bytes.size)
    if fixed_bytes < alignment.saving {
      @origins.push(Origin { run: @runs.size, first_slot: alignment.first_slot })
      @offers.push(Offer { fixed_bytes, boundaries: alignment.boundaries })
    }
  }

  if @offers.size > offers_before { @runs.push(prospect.run) }
}

// Returns the most by which any stretch's patches are smaller than its plain commands.
fn Search.best_saving(self, boundaries: [Boundary]) -> Int {
  var best = 0, ending_here = 0
  for turn in 1..boundaries.size {
    (from, to) = (boundaries[turn - 1], boundaries[turn])
    saved = @plain.offsets[to.at] - @plain.offsets[from.at] - (to.patch_bytes - from.patch_bytes)
    ending_here = max(ending_here, 0) + saved
    best = max(best, ending_here)
  }

  best
}

fn Search.piece_of(edit self, chosen: Loop) -> Piece {
  claim result.body.depth < @levels

  Folded { start, end, period } = chosen.place
  found = @runs[chosen.run]
  patches = found.patches(@commands, chosen.first_slot, chosen.end_slot)
  body = fold(found.pattern.body(chosen.first_slot), @levels - 1)
  @work += body.work
  Piece { start, end, count: (chosen.end_slot - chosen.first_slot) / period, patches, body }
}
