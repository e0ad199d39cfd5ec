// The cutaway: a grid whose cells each hold water, one grain, or part of something solid.
//
// This file keeps the first rule, that the number of grains of each size never changes.
import ./grain { Grade, Grain, Motion }
import ./vector { Vector }

pub const rows = 160

// A solid cell is part of the bedrock, a pebble or a finger.
pub type Cell = water | solid | sand(Grain)

pub fn Cell.holds(self, grade: Grade) -> Bool { self is :sand(grain) and grain.grade == grade }

// A cell's column and row, counted from the top left.
pub data Spot { x: Int, y: Int }

pub fn Spot.moved(self, dx: Int, dy: Int) -> Spot { Spot { x: @x + dx, y: @y + dy } }

pub fn Spot.middle(self) -> Vector { Vector { x: F64(@x) + 0.5, y: F64(@y) + 0.5 } }

fn Spot.index(self) -> Int { @x * rows + @y }

pub data Census { fine: Int, medium: Int, coarse: Int, grit: Int }

pub fn Census.count(self, grade: Grade) -> Int {
  match grade {
    :fine => @fine
    :medium => @medium
    :coarse => @coarse
    :grit => @grit
  }
}

fn census_of(cells: [Cell]) -> Census {
  Census {
    fine: cells.count(cell => cell.holds(:fine)),
    medium: cells.count(cell => cell.holds(:medium)),
    coarse: cells.count(cell => cell.holds(:coarse)),
    grit: cells.count(cell => cell.holds(:grit)),
  }
}

pub type Bed { pub readonly columns: Size, cells: List<Cell>, pub readonly poured: Census }
  claim @cells.size == @columns * rows
  // A bed always holds just the grains that it was made with.
  claim census_of(@cells) == @poured
  claim every method { @columns == old @columns and @poured == old @poured }

pub fn Bed.new(columns: Size, cell_at: fn(Spot) -> Cell) -> Bed {
  claim result.columns == columns

  cells = List.filled_by(columns * rows, i => cell_at(Spot { x: i / rows, y: i % rows }))
  Bed { columns, poured: census_of(cells), cells }
}

// Counts the grains that are in the cells now.
pub fn Bed.census(self) -> Census { census_of(@cells) }

pub fn Bed.has(self, spot: Spot) -> Bool { 0 <= spot.x < @columns and 0 <= spot.y < rows }

// Everything beyond the edges is solid, so nothing can wander out.
pub spec fn Bed.cell(self, spot: Spot) -> Cell {
  opaque

  claim @has(spot) or result is :solid

  if @has(spot) { @cells[spot.x * rows + spot.y] } else { :solid }
}

pub fn Bed.is_solid(self, spot: Spot) -> Bool {
  claim result == (@cell(spot) is :solid)

  not @has(spot) or @cells[spot.index()] is :solid
}

pub fn Bed.is_water(self, spot: Spot) -> Bool {
  claim result == (@cell(spot) is :water)

  @has(spot) and @cells[spot.index()] is :water
}

pub fn Bed.grain(self, spot: Spot) -> Grain? {
  claim if @cell(spot) is :sand(grain) { identical(result, some(grain)) } else { result is none }

  if @has(spot) and @cells[spot.index()] is :sand(grain) { grain } else { none }
}

// This is the only way that a grain gets from one cell to another.
pub fn Bed.swap(edit self, a: Spot, b: Spot) {
  require @has(a), @has(b)
  claim identical(@cell(a), old @cell(b)) and identical(@cell(b), old @cell(a))
  claim every other: Spot {
    other == a or other == b or identical(@cell(other), (old self).cell(other))
  }

  @cells.swap(a.index(), b.index())
}

pub fn Bed.set_motion(edit self, spot: Spot, motion: Motion) {
  claim old @cell(spot) is :sand(_) and @cell(spot) is :sand(_)
  claim @differs_only_at(spot, old self)

  grain = @grain(spot) else panic("only a grain has a motion")
  @cells[spot.index()] = :sand(Grain { ..grain, motion })
}

// A solid can only take the place of water, so any grain has to be moved out of its way first.
pub fn Bed.fill(edit self, spot: Spot) {
  require @is_water(spot)
  claim @cell(spot) is :solid and @differs_only_at(spot, old self)

  @cells[spot.index()] = :solid
}

pub fn Bed.vacate(edit self, spot: Spot) {
  require @has(spot), @is_solid(spot)
  claim @cell(spot) is :water and @differs_only_at(spot, old self)

  @cells[spot.index()] = :water
}

pub spec fn Bed.differs_only_at(self, spot: Spot, before: Bed) -> Bool {
  every other: Spot { other == spot or identical(@cell(other), before.cell(other)) }
}

// 1 for a solid cell and 0 for any other, so that claims can add them up.
pub spec fn Bed.solidity(self, spot: Spot) -> Int { Int(@cell(spot) is :solid) }

pub spec fn Bed.has_solids_of(self, other: Bed) -> Bool {
  @columns == other.columns and every spot: Spot { @solidity(spot) == other.solidity(spot) }
}
