// Scores a proposal on all cores, from households that come a piece at a time, in any order.
import cores
import parallel
import ./buckets
import ./cells { Cells, Laws }
import ./cutoffs { Census, Cutoffs, Windows }
import ./household { Household }
import ./plan { Plan }
import ./rows { Rows }
import ./score { Group, Score }

// Hands out each piece's number once, so that a slow core takes fewer.
type Dealer { next: Size = 0, count: Size }

fn Dealer.draw(edit self) -> Size? {
  if @next == @count { return none }
  @next += 1
  @next - 1
}

locked port Pieces = Dealer { draw }

// `read` adds a piece's households to the rows. Each core lends it a copy of `scratch`.
pub fn score<S: Copy + Owned, E: Copy>(
  plan: Plan,
  piece_count: Size,
  scratch: S,
  read: concurrent fn(Size, edit S, edit Rows) fails E,
) -> Score {
  laws = Laws.of(plan.laws)

  // The first pass finds the windows, and the second tallies.
  var census = Census.new()
  for part in share_out(
    piece_count,
    scratch,
    read,
    () => Census.new(),
    (edit part, rows) => {
      for at in 0..rows.size { part.hold(rows.buckets[at], rows.entries[at].weight) }
      for wide in rows.wide { part.hold(buckets.of_income(wide.income), wide.weight) }
    },
  ) {
    census.add(part)
  }

  windows = census.windows()
  shares = share_out(
    piece_count,
    scratch,
    read,
    () => Cells.new(laws, windows),
    (edit cells, rows) => { cells.deal(rows, laws) },
  )

  finish(shares, windows, laws, plan.changes.size)
}

// Gives each core a value from `start`, and has it `add` pieces to that until none are left.
fn share_out<T: Copy + Owned, S: Copy + Owned, E: Copy>(
  piece_count: Size,
  scratch: S,
  read: concurrent fn(Size, edit S, edit Rows) fails E,
  start: concurrent fn() -> T,
  add: concurrent fn(edit T, Rows),
) -> List<T> {
  workers = List.filled_by(min(cores.count(), piece_count), worker => worker)
  with Pieces = Dealer { count: piece_count } {
    cores.map(workers, _ => {
      var share = start(), own_scratch = copy scratch, rows = Rows.new()
      while Pieces.draw() is some(piece) {
        rows.clear()
        read(piece, edit own_scratch, edit rows)
        add(edit share, rows)
      }

      share
    })
  }
}

fn finish(take shares: List<Cells>, windows: Windows, laws: Laws, step_count: Size) -> Score {
  var census = Census.new(), groups = List.filled(10, Group.empty(step_count))
  for part in parallel.map(shares, cells => cells.census()) { census.add(part) }
  cutoffs = Cutoffs.find(windows, census, ruler => {
    var weights = List.filled(ruler.part_count(), i128(0))
    for cells in shares { cells.weigh(ruler, edit weights) }
    weights
  })

  shares.parallel_each((_, edit cells) => cells.finish(cutoffs, laws))
  for cells in shares {
    for tenth, group in cells.groups { groups[tenth].add(group) }
  }

  Score {
    ..Score.of_groups(groups, step_count),
    weightless_rows: shares.sum(cells => cells.weightless),
  }
}

pub fn score_households(households: [Household], plan: Plan, piece_size: Size = 4096) -> Score {
  pieces = households.chunks(piece_size).list()
  score(plan, pieces.size, (), (piece, edit _, edit rows) => {
    for household in pieces[piece] { rows.push(household) }
  })
}
