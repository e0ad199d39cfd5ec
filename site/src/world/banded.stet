// Solves a symmetric, positive definite system whose entries all lie near the diagonal.

// Row i is stored from column `i - band` up to the diagonal.
pub type Equations { band: Size, entries: List<F64>, totals: List<F64> }

pub fn Equations.new(count: Size, band: Size) -> Equations {
  Equations { band, entries: List.filled(count * (band + 1), 0.0), totals: List.filled(count, 0.0) }
}

fn Equations.at(self, row: Int, column: Int) -> Int { (row + 1) * @band + column }

// Draws two unknowns toward each other, as a spring of this stiffness would.
pub fn Equations.link(edit self, first: Int, second: Int, stiffness: F64) {
  require first < second <= first + @band

  @entries[@at(first, first)] += stiffness
  @entries[@at(second, second)] += stiffness
  @entries[@at(second, first)] -= stiffness
}

// Draws an unknown toward a fixed value.
pub fn Equations.anchor(edit self, unknown: Int, value: F64, stiffness: F64) {
  @entries[@at(unknown, unknown)] += stiffness
  @totals[unknown] += stiffness * value
}

// Finds where the unknowns come to rest. Each must be joined by links to some anchor.
pub fn solve(take equations: Equations) -> List<F64> {
  equations.factor()
  var answer = copy equations.totals
  for i in 0..answer.size {
    first = max(i - equations.band, 0)
    known = dot(equations.row(i, first, i), answer[first..i])
    answer[i] = (answer[i] - known) * equations.entries[equations.at(i, i)]
  }

  for i in reverse 0..answer.size {
    answer[i] *= equations.entries[equations.at(i, i)]
    for j in max(i - equations.band, 0)..i {
      answer[j] -= equations.entries[equations.at(i, j)] * answer[i]
    }
  }

  answer
}

fn Equations.row(self, row: Int, from: Int, to: Int) -> [F64] {
  @entries[@at(row, from)..@at(row, to)]
}

// This is Cholesky's method, in place. The diagonal is left inverted, to save dividing by it.
fn Equations.factor(edit self) {
  for i in 0..@totals.size {
    first = max(i - @band, 0)
    for j in first..=i {
      rest = @entries[@at(i, j)] - dot(@row(i, first, j), @row(j, first, j))
      @entries[@at(i, j)] = if i == j { 1.0 / rest.sqrt() } else { rest * @entries[@at(j, j)] }
    }
  }
}

// Most of the solver's time goes here. Taking four terms at once lets the processor overlap them.
fn dot(a: [F64], b: [F64]) -> F64 {
  require a.size == b.size

  var sum = 0.0
  fours = a.size / 4 * 4
  for i in 0..fours by 4 {
    sum += (a[i] * b[i] + a[i + 1] * b[i + 1]) + (a[i + 2] * b[i + 2] + a[i + 3] * b[i + 3])
  }

  for i in fours..a.size { sum += a[i] * b[i] }
  sum
}

test "a chain of springs stretches most where it's weakest" {
  var chain = Equations(3, 2)
  chain.anchor(0, 0.0, 1.0)
  chain.link(0, 2, 0.5)
  chain.link(1, 2, 1.0)
  chain.anchor(1, 10.0, 1.0)
  expect solve(chain).map(x => x.round_to(9)) == [2.0, 8.0, 6.0]
}
