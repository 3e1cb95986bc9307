// Scores a proposal on all cores, from households that come a piece at a time, in any order.
//
// One pass is enough if the households are well mixed, since those so far then show roughly where
// the tenths will start. That guess is checked, so it only ever decides how long this takes.
import cores
import parallel
import ./buckets
import ./cells { Cells, Laws }
import ./cutoffs { Census, Cutoffs, Ruler, Search, Windows, cutoff_count, is_cutoff }
import ./expected { is_exact }
import ./forecast { Forecast }
import ./household { Household }
import ./plan { Plan }
import ./rows { Rows }
import ./score { Group, Score, are_balanced, are_tenths_of }
import ./tenths { HouseholdList, Tenth, Tenths }

// Hands out each piece's number once, so that a slow core takes fewer.
type Dealer { next: Size = 0, count: Size }

fn Dealer.draw(edit self) -> Size? {
  claim result == if old @next == @count { none } else { old @next }
  claim @next == old @next + Int(result is not none)

  if @next == @count { return none }
  @next += 1
  @next - 1
}

fn Dealer.stop(edit self) { @next = @count }

locked port Pieces = Dealer { draw, stop }

// `read` adds a piece's households to the rows. Each core lends it a copy of `scratch`. The pieces
// may be read up to three times, and this returns none if it finds that they've changed.
pub fn score<S: Copy + Owned, E: Copy>(
  plan: Plan,
  piece_count: Size,
  scratch: S,
  read: concurrent fn(Size, edit S, edit Rows) fails E,
) -> Score? {
  claim if succeeds and result is some(found) { found.adds_up_for(plan) }

  laws = Frozen.of(Laws.of(plan.laws))
  if score_within(none, laws, piece_count, scratch, read) is some(guessed) { return guessed }

  windows = try find_windows(piece_count, scratch, read)
  score_within(windows, laws, piece_count, scratch, read)
}

// Sorts the households, and works through them one at a time.
pub fn plain_score(households: [Household], plan: Plan) -> Score {
  counted = households.filter(household => household.weight > 0)
  Score { ..Score.plain(Tenths.of(counted), plan), weightless_rows: households.size - counted.size }
}

pub type PieceSize = Size where it > 0

pub fn score_households(
  households: [Household],
  plan: Plan,
  piece_size: PieceSize = 4096,
) -> Score {
  tested claim same as plain_score

  pieces = households.chunks(piece_size).list()
  score(plan, pieces.size, (), (piece, edit _, edit rows) => {
    for household in pieces[piece] { rows.push(household) }
  }) else panic("a list doesn't change while it's read")
}

// One core's work. It has no forecast if the windows are known.
data Share { cells: Cells, forecast: Forecast? }

// Returns false if an earlier guess now looks wrong.
fn Share.add(edit self, rows: Rows) -> Bool {
  claim @cells.dealt == old @cells.dealt + rows.households()
  claim @cells.weightless == old @cells.weightless + rows.weightless

  @cells.deal(rows)
  if edit @forecast is some(forecast) and forecast.add(rows) is some(doubt) {
    windows = @cells.windows.narrowed(@cells.census(), doubt) else return false
    @cells.narrow(windows)
  }

  true
}

// Guesses the windows if they aren't known. Returns none if a cutoff turns out to be outside its
// own.
fn score_within<S: Copy + Owned, E: Copy>(
  known: Windows?,
  laws: Frozen<Laws>,
  piece_count: Size,
  scratch: S,
  read: concurrent fn(Size, edit S, edit Rows) fails E,
) -> Score? {
  claim if succeeds and result is some(found) {
    found.is_balanced() and found.total.steps.size == laws.step_count()
  }

  shares = try share_out(
    piece_count,
    scratch,
    read,
    () => Share {
      cells: Cells.new(laws, known else Windows.wide_open()),
      forecast: if known is none { Forecast.new() } else { none },
    },
    (edit share, rows) => share.add(rows),
  )

  var all_cells = List<Cells>()
  for share in take shares { all_cells.push(take share.cells) }
  finish(all_cells, laws)
}

// Makes a pass that only adds up the weights.
fn find_windows<S: Copy + Owned, E: Copy>(
  piece_count: Size,
  scratch: S,
  read: concurrent fn(Size, edit S, edit Rows) fails E,
) -> Windows? {
  shares = try share_out(
    piece_count,
    scratch,
    read,
    () => Census.new(),
    (edit census, rows) => {
      for at in 0..rows.size { census.hold(rows.buckets[at], rows.entries[at].weight) }
      for wide in rows.wide { census.hold(buckets.of_income(wide.income), wide.weight) }
      true
    },
  )

  var whole = Census.new()
  for census in shares { whole.add(census) }
  Windows.wide_open().narrowed(whole, 0.0)
}

// Gives each core a value from `start`, and has it `add` pieces to that until none are left. If
// `add` returns false, they all stop, and this returns none.
fn share_out<T: Copy + Owned, S: Copy + Owned, E: Copy>(
  piece_count: Size,
  scratch: S,
  read: concurrent fn(Size, edit S, edit Rows) fails E,
  start: concurrent fn() -> T,
  add: concurrent fn(edit T, Rows) -> Bool,
) -> List<T>? {
  workers = List.filled_by(min(cores.count(), piece_count), worker => worker)
  with Pieces = Dealer { count: piece_count } {
    outcomes: List<T?> = cores.map(workers, _ => {
      var share = start(), own_scratch = copy scratch, rows = Rows.new()
      while Pieces.draw() is some(piece) {
        rows.clear()
        read(piece, edit own_scratch, edit rows)
        if not add(edit share, rows) {
          Pieces.stop()
          return none
        }
      }

      some(share)
    })

    var shares = List<T>()
    for outcome in take outcomes { shares.push(try outcome) }
    shares
  }
}

// The households that the cores have been dealt between them.
spec fn dealt_to(shares: [Cells]) -> [Household] { shares.flat_map(cells => cells.dealt) }

fn finish(take shares: List<Cells>, laws: Laws) -> Score? {
  require have_laws(shares, laws)
  claim if result is some(found) {
    found.is_balanced() and found.total.steps.size == laws.step_count()
  }

  // Each household is counted once, in the tenth that its income belongs in, and every total is
  // exact.
  claim if result is some(found) { found.is_exact(dealt_to(shares), laws.plain) }
  claim if result is some(found) {
    found.weightless_rows == shares.sum(cells => cells.weightless)
  }

  spec everyone = dealt_to(shares)
  weightless_rows = shares.sum(cells => cells.weightless)
  (census, unsettled) = whole_census(shares)
  windows = try unsettled.narrowed(census, 0.0)
  narrow_all(edit shares, windows)

  cutoffs = Cutoffs {
    incomes: parallel.filled_by(cutoff_count, at => find_cutoff(at, shares, windows, census)),
  }

  groups = finish_all(shares, cutoffs, laws)
  proof cutoffs.give_right_tenths(everyone)

  Score { ..Score.of_groups(groups, laws.step_count()), weightless_rows }
}

fn have_laws(shares: [Cells], laws: Laws) -> Bool {
  shares.all(cells => cells.laws.plain == laws.plain)
}

// Also returns the windows in which no core has settled anyone.
fn whole_census(shares: [Cells]) -> (Census, Windows) {
  claim result.0.describes(dealt_to(shares), result.1)
  claim every cells in shares { result.1.is_within(cells.windows) }

  parts = parallel.map(shares, cells => cells.census())
  var census = Census.new(), unsettled = Windows.wide_open()
  for at, cells in shares {
    invariant census.describes(dealt_to(shares[..at]), unsettled)
    invariant every done in shares[..at] { unsettled.is_within(done.windows) }

    prove parts[at].describes(cells.dealt, cells.windows)
    prove dealt_to(shares[..at + 1]) == dealt_to(shares[..at]) + cells.dealt
    census.add(parts[at])
    unsettled = unsettled.overlap(cells.windows)
  }

  (census, unsettled)
}

fn narrow_all(edit shares: List<Cells>, windows: Windows) {
  proved require every cells in shares { windows.is_within(cells.windows) }
  claim dealt_to(shares) == dealt_to(old shares)
  claim shares.size == old shares.size
  claim every at, cells in shares {
    cells.windows == windows and cells.laws.plain == (old shares)[at].laws.plain
  }

  shares.parallel_each((_, edit cells) => cells.narrow(windows))
}

fn find_cutoff(at: Size, shares: [Cells], windows: Windows, census: Census) -> Int {
  spec everyone = dealt_to(shares)
  proved require census.describes(everyone, windows) and windows.has_cutoffs_of(everyone)
  proved require every cells in shares { cells.windows == windows }
  claim is_cutoff(result, at, everyone) and windows.spans(at, result)

  var search = Search.new(at, windows, census, proof_only(everyone))
  loop {
    weights = weigh_all(shares, search.ruler, search.at)
    if search.close_in(weights) is some(cutoff) { return cutoff }
  }
}

fn weigh_all(shares: [Cells], ruler: Ruler, window: ProofOnly<Size>) -> List<i128> {
  proved require every cells in shares {
    cells.windows.spans(window, ruler.low) and cells.windows.spans(window, ruler.high + 1)
  }

  claim every part, weight in result { weight == ruler.weight_in(part, dealt_to(shares)) }

  var weights = List.filled(ruler.part_count(), i128(0))
  for at, cells in shares {
    invariant every part, weight in weights {
      weight == ruler.weight_in(part, dealt_to(shares[..at]))
    }

    cells.weigh(ruler, window, edit weights)
  }

  weights
}

fn finish_all(take shares: List<Cells>, cutoffs: Cutoffs, laws: Laws) -> List<Group> {
  proved require have_laws(shares, laws)
    and every cells in shares { cutoffs.is_within(cells.windows) }
  claim result.size == 10 and are_balanced(result, laws.step_count())
  claim every tenth, group in result {
    is_exact(group.tally, cutoffs.members(tenth, dealt_to(shares)), laws.plain)
  }

  spec before = shares
  shares.parallel_each((_, edit cells) => cells.finish(cutoffs))
  prove every at, cells in shares {
    cells.dealt == before[at].dealt and cells.laws.plain == laws.plain
  }

  prove dealt_to(shares) == dealt_to(before)

  known: ProofOnly<Cutoffs> = proof_only(cutoffs)
  List.filled_by(10, tenth => whole_group(shares, tenth, laws, known))
}

fn whole_group(shares: [Cells], tenth: Tenth, laws: Laws, cutoffs: ProofOnly<Cutoffs>) -> Group {
  proved require every cells in shares {
    cells.is_finished(cutoffs) and cells.laws.plain == laws.plain
  }

  claim result.tally.is_balanced() and result.tally.steps.size == laws.step_count()
  claim is_exact(result.tally, cutoffs.members(tenth, dealt_to(shares)), laws.plain)

  var group = Group.empty(laws.step_count())
  for at, cells in shares {
    spec members = cutoffs.members(tenth, dealt_to(shares[..at]))

    invariant is_exact(group.tally, members, laws.plain)

    spec (earlier, more) = (group.tally, cutoffs.members(tenth, cells.dealt))
    part = cells.groups[tenth]
    group.add(part)
    proof expected.sum_is_exact(group.tally, earlier, part.tally, members, more, laws.plain)
  }

  group
}
