// Scores a proposal on all cores, from households that come a piece at a time, in any order.
//
// One pass is enough if the households are well mixed, since those so far then show roughly where
// the tenths will start. That guess is checked, so it only ever decides how long this takes.
import cores
import parallel
import ./buckets
import ./cells { Cells, Laws }
import ./cutoffs { Census, Cutoffs, Search, Windows, cutoff_count }
import ./forecast { Forecast }
import ./household { Household }
import ./plan { Plan }
import ./rows { Rows }
import ./score { Group, Score }
import ./tenths { Tenth }

// Hands out each piece's number once, so that a slow core takes fewer.
type Dealer { next: Size = 0, count: Size }

fn Dealer.draw(edit self) -> Size? {
  if @next == @count { return none }
  @next += 1
  @next - 1
}

fn Dealer.stop(edit self) { @next = @count }

locked port Pieces = Dealer { draw, stop }

// `read` adds a piece's households to the rows. Each core lends it a copy of `scratch`. The pieces
// may be read up to three times, and this returns none if it finds that they've changed.
pub fn score<S: Copy + Owned, E: Copy>(
  plan: Plan,
  piece_count: Size,
  scratch: S,
  read: concurrent fn(Size, edit S, edit Rows) fails E,
) -> Score? {
  // Gains less losses equal the cost, for each provision and overall, in each tenth and in all.
  claim if succeeds and result is some(found) { found.is_balanced() }

  // The same rules leave no winners or losers.
  claim if succeeds and plan.changes.is_empty() and result is some(found) {
    found.has_no_winners_or_losers()
  }

  laws = Laws.of(plan.laws)
  if score_within(none, laws, piece_count, scratch, read) is some(guessed) { return guessed }

  windows = try find_windows(piece_count, scratch, read)
  score_within(windows, laws, piece_count, scratch, read)
}

pub fn score_households(households: [Household], plan: Plan, piece_size: Size = 4096) -> Score {
  pieces = households.chunks(piece_size).list()
  score(plan, pieces.size, (), (piece, edit _, edit rows) => {
    for household in pieces[piece] { rows.push(household) }
  }) else panic("a list doesn't change while it's read")
}

// One core's work. It has no forecast if the windows are known.
data Share { cells: Cells, forecast: Forecast? }

// Returns false if an earlier guess now looks wrong.
fn Share.add(edit self, rows: Rows, laws: Laws) -> Bool {
  @cells.deal(rows, laws)
  if edit @forecast is some(forecast) and forecast.add(rows) is some(doubt) {
    windows = @cells.windows.narrowed(@cells.census(), doubt) else return false
    @cells.narrow(windows, laws)
  }

  true
}

// Guesses the windows if they aren't known. Returns none if a cutoff turns out to be outside its
// own.
fn score_within<S: Copy + Owned, E: Copy>(
  known: Windows?,
  laws: Laws,
  piece_count: Size,
  scratch: S,
  read: concurrent fn(Size, edit S, edit Rows) fails E,
) -> Score? {
  claim if succeeds and result is some(found) {
    found.is_balanced() and found.total.steps.size == laws.step_count()
  }

  shares = try share_out(
    piece_count,
    scratch,
    read,
    () => Share {
      cells: Cells.new(laws, known else Windows.wide_open()),
      forecast: if known is none { Forecast.new() } else { none },
    },
    (edit share, rows) => share.add(rows, laws),
  )

  var all_cells = List<Cells>()
  for share in take shares { all_cells.push(take share.cells) }
  finish(all_cells, laws)
}

// Makes a pass that only adds up the weights.
fn find_windows<S: Copy + Owned, E: Copy>(
  piece_count: Size,
  scratch: S,
  read: concurrent fn(Size, edit S, edit Rows) fails E,
) -> Windows? {
  shares = try share_out(
    piece_count,
    scratch,
    read,
    () => Census.new(),
    (edit census, rows) => {
      for at in 0..rows.size { census.hold(rows.buckets[at], rows.entries[at].weight) }
      for wide in rows.wide { census.hold(buckets.of_income(wide.income), wide.weight) }
      true
    },
  )

  var whole = Census.new()
  for census in shares { whole.add(census) }
  Windows.wide_open().narrowed(whole, 0.0)
}

// Gives each core a value from `start`, and has it `add` pieces to that until none are left. If
// `add` returns false, they all stop, and this returns none.
fn share_out<T: Copy + Owned, S: Copy + Owned, E: Copy>(
  piece_count: Size,
  scratch: S,
  read: concurrent fn(Size, edit S, edit Rows) fails E,
  start: concurrent fn() -> T,
  add: concurrent fn(edit T, Rows) -> Bool,
) -> List<T>? {
  workers = List.filled_by(min(cores.count(), piece_count), worker => worker)
  with Pieces = Dealer { count: piece_count } {
    outcomes: List<T?> = cores.map(workers, _ => {
      var share = start(), own_scratch = copy scratch, rows = Rows.new()
      while Pieces.draw() is some(piece) {
        rows.clear()
        read(piece, edit own_scratch, edit rows)
        if not add(edit share, rows) {
          Pieces.stop()
          return none
        }
      }

      some(share)
    })

    var shares = List<T>()
    for outcome in take outcomes { shares.push(try outcome) }
    shares
  }
}

fn finish(take shares: List<Cells>, laws: Laws) -> Score? {
  claim if result is some(found) {
    found.is_balanced() and found.total.steps.size == laws.step_count()
  }

  var census = Census.new(), unsettled = Windows.wide_open()
  for part in parallel.map(shares, cells => cells.census()) { census.add(part) }
  for cells in shares { unsettled = unsettled.overlap(cells.windows) }
  windows = try unsettled.narrowed(census, 0.0)

  shares.parallel_each((_, edit cells) => cells.narrow(windows, laws))
  cutoffs = Cutoffs {
    incomes: parallel.filled_by(cutoff_count, at => find_cutoff(at, shares, windows, census)),
  }

  shares.parallel_each((_, edit cells) => cells.finish(cutoffs, laws))
  groups = List.filled_by(10, tenth => whole_group(shares, tenth, laws.step_count()))
  weightless_rows = shares.sum(cells => cells.weightless)
  Score { ..Score.of_groups(groups, laws.step_count()), weightless_rows }
}

fn find_cutoff(at: Size, shares: [Cells], windows: Windows, census: Census) -> Int {
  var search = Search.new(at, windows, census, proof_only(shares.flat_map(cells => cells.dealt)))
  loop {
    var weights = List.filled(search.ruler.part_count(), i128(0))
    for cells in shares { cells.weigh(search.ruler, edit weights) }
    if search.close_in(weights) is some(cutoff) { return cutoff }
  }
}

fn whole_group(shares: [Cells], tenth: Tenth, step_count: Size) -> Group {
  claim result.tally.is_balanced() and result.tally.steps.size == step_count

  var group = Group.empty(step_count)
  for cells in shares { group.add(cells.groups[tenth]) }
  group
}
