// One frame of animation: a moment on the way from one position to the next.
import math { pi, tau }
import ../bed { Row, Side, Who }
import ../position { Position }
import ../turn { Stunt, Turn }
import ./layout { center_x, square_width }

pub data Frame {
  from: Position,
  to: Position,
  // What's happening, and to whom.
  who: Who = :ada,
  stunt: Stunt = :rolls,
  // This goes from 0 to 1.
  progress: F64 = 0.0,
}

pub fn Frame.still(position: Position) -> Frame { Frame { from: position, to: position } }

// The first frame of each of a turn's beats.
pub fn frames_of(turn: Turn) -> List<Frame> {
  List.filled_by(turn.beats.size, index => {
    beat = turn.beats[index]
    from = if index == 0 { turn.start } else { turn.beats[index - 1].position }
    Frame { from, to: beat.position, who: beat.who, stunt: beat.stunt }
  })
}

// Whatever can be counted, such as a wrap, changes all at once at the halfway point.
pub fn Frame.nearest(self) -> read Position {
  if @progress < 0.5 { @from } else { @to }
}

pub fn Frame.sleeper_x(self, who: Who) -> F64 { @x_between(@from.column(who), @to.column(who)) }

pub fn Frame.edge_x(self, row: Row, side: Side) -> F64 {
  center = @x_between(@from.stripe(row).edge(side), @to.stripe(row).edge(side))
  center + F64(side.step) * square_width / 2.0
}

pub fn Frame.toddler_x(self) -> F64? {
  @x_between(try @from.toddler, try @to.toddler) + square_width / 2.0
}

pub fn Frame.squares_moved(self, who: Who) -> Int { @to.column(who) - @from.column(who) }

// A sleeper turns right over once for each square.
pub fn Frame.angle(self, who: Who) -> F64 { tau * F64(@squares_moved(who)) * @eased() }

pub fn Frame.is_thrown(self, who: Who) -> Bool {
  if who != @who { return @bounces_into_partner() }
  @stunt is :is_shoved | :is_spun | :bounces | :recoils
}

// That shove is part of the bounce, and has no beat of its own.
pub fn Frame.bounces_into_partner(self) -> Bool {
  @stunt == :bounces and @squares_moved(@who.partner()) != 0
}

// How far off the mattress a sleeper is, from 0 to 1.
pub fn Frame.height(self, who: Who) -> F64 {
  if @is_thrown(who) { (pi * @progress).sin() } else { 0.0 }
}

fn Frame.x_between(self, from: Int, to: Int) -> F64 {
  center_x(from) + (center_x(to) - center_x(from)) * @eased()
}

fn Frame.eased(self) -> F64 { @progress * @progress * (3.0 - 2.0 * @progress) }
