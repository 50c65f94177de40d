// Where every pea is. A pea joins the count when it hits the water, and from then on it's floating,
// sunk or inside one duck. Other modules can only change that through the methods here.
pub module

import shading { Vec2 }

// Peas are numbered in the order that they land. `landed` is the tick at which this one did.
pub data Pea { number: Int, at: Vec2, landed: Int }

// `bellies` has the number of peas inside each duck.
pub type Peas {
  pub readonly thrown: Int = 0,
  pub readonly floating: List<Pea> = [],
  pub readonly sunk: Int = 0,
  pub readonly bellies: List<Int>,
}
  // No pea is lost, made up or counted twice.
  claim @thrown == @floating.size + @sunk + @bellies.sum()
  claim @sunk >= 0 and every belly in @bellies { belly >= 0 }
  // No pea floats in two places, and a number is never given out again.
  claim every later in 0..@floating.size {
    every earlier in 0..later { @floating[earlier].number != @floating[later].number }
  }
  claim every pea in @floating { pea.number < @thrown }

pub fn Peas.new(duck_count: Size) -> Peas {
  claim result.thrown == 0 and result.bellies.size == duck_count

  Peas { bellies: List.filled(duck_count, 0) }
}

pub fn Peas.eaten(self) -> Int {
  claim result == @thrown - @floating.size - @sunk

  @bellies.sum()
}

pub fn Peas.land(edit self, at: Vec2, tick: Int) {
  claim identical(@floating, old @floating + [Pea { number: old @thrown, at, landed: tick }])
  claim @sunk == old @sunk and @bellies == old @bellies

  @floating.push(Pea { number: @thrown, at, landed: tick })
  @thrown += 1
}

// Moves a floating pea into a duck. The last of `floating` takes its place in that list.
pub fn Peas.feed(edit self, pea: Size, duck: Size) {
  require pea < @floating.size, duck < @bellies.size
  claim @bellies.size == old @bellies.size
  claim every k, belly in @bellies {
    belly == (old @bellies)[k] + (if k == duck { 1 } else { 0 })
  }

  claim @sunk == old @sunk and @thrown == old @thrown

  // No other duck can get the same pea, and every other pea stays just as it was.
  claim every left in @floating { left.number != (old @floating)[pea].number }
  claim identical(@floating, (old @floating).swap_removed(pea))

  _ = @floating.swap_remove(pea)
  @bellies[duck] += 1
}

// Sinks a floating pea. The last of `floating` takes its place in that list.
pub fn Peas.sink(edit self, pea: Size) {
  require pea < @floating.size
  claim @sunk == old @sunk + 1
  claim @bellies == old @bellies and @thrown == old @thrown
  claim every left in @floating { left.number != (old @floating)[pea].number }
  claim identical(@floating, (old @floating).swap_removed(pea))

  _ = @floating.swap_remove(pea)
  @sunk += 1
}
