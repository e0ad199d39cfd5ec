// The grains of sand.
import ./vector { Vector }

// A grain's size. Its weight is the upward flow through a patch that's just enough to carry it.
pub table Grade | label: Str | weight: Int {
  fine          | "Fine"     | 100
  medium        | "Medium"   | 140
  coarse        | "Coarse"   | 190
  grit          | "Grit"     | 230
}

// How far a grain is from the middle of its cell, and its velocity in cells a tick.
pub data Motion { offset: Vector = Vector {}, velocity: Vector = Vector {} }

// No two grains look quite alike, and `shade` lets each keep its look as it travels.
pub data Grain { grade: Grade, shade: u8 = 0, motion: Motion = Motion {} }

pub fn Grain.is_moving(self) -> Bool { @motion.velocity != Vector {} }
