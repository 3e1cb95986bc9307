// Tallies households with SIMD passes, on all cores.
import parallel
import ./cells { Cells, Laws }
import ./household { Household }
import ./rows { Rows }
import ./tally { Shift, Tally, plain_tally }
import ./tax { Law }

// The number of households that a core takes at a time.
const job_size = 1 << 16

pub fn vector_tally(households: [Household], laws: [Law]) -> Tally {
  require laws.size > 0
  tested claim same as plain_tally
  tested claim if laws.size == 1 { result.overall == Shift {} }

  prepared = Laws.of(laws)
  tallies = parallel.map(households.chunks(job_size).list(), job => {
    var rows = Rows.new(), cells = Cells.new(prepared)
    for household in job { rows.push(household) }
    cells.deal(rows, prepared)
    cells.finish(prepared)
  })

  var total = Tally.empty(laws.size - 1)
  for each_tally in tallies { total = total.plus(each_tally) }
  total
}
