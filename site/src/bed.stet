// The bed, and whatever stays put on it all night. Columns count from 0 at the left of the
// mattress, so the floor is at -1 and at `width`.
import json { Json }

// Ada always lies to the left of Otto.
pub table Who | title: Str {
  ada         | "Ada"
  otto        | "Otto"
}

pub fn Who.partner(self) -> Who {
  if self == :ada { :otto } else { :ada }
}

pub table Side | step: Int {
  left         | -1
  right        | 1
}

pub fn Side.opposite(self) -> Side {
  if self == :left { :right } else { :left }
}

// A distance toward one side, as a change of column.
pub spec fn along(side: Side, squares: Int) -> Int {
  if side == :left { -squares } else { squares }
}

// The rows that a sleeper lies along. The blanket has a stripe for each.
pub type Row = chest | knees | toes

// A number for each sleeper.
pub data Pair { ada: Int = 0, otto: Int = 0 }
pub Pair is Json

pub fn Pair.get(self, who: Who) -> Int {
  if who == :ada { @ada } else { @otto }
}

pub fn Pair.add(edit self, who: Who, amount: Int) {
  if who == :ada { @ada += amount } else { @otto += amount }
}

pub data Square { column: Int, row: Row }

pub data Bed {
  width: Int,
  cat: Square? = none,
  cold_feet: Who? = none,
  gap: Int? = none,
  spring: Int? = none,
}

pub Bed is Json

pub fn Bed.floor(self, side: Side) -> Int {
  if side == :left { -1 } else { @width }
}

pub fn Bed.has_mattress_at(self, column: Int) -> Bool { 0 <= column < @width and @gap != column }

pub fn Bed.has_cat_at(self, column: Int) -> Bool { @cat?.column == column }
