// The ducks and the peas on the water. All that the lake hears of the people round it is `splash`,
// so nothing in it can depend on who they are or what they mean to throw.
pub module

import math { pi }
import random { Rng }
import shading { Vec2, sqrt }
import ./cells { Cells }
import ./clock { ticks_per_second }
import ./duck { Duck, Manner, Patch }
import ./mind
import ./peas { Peas }
import ./rules
import ./shore { Bank, bank_count }

part proofs/lake

pub const float_ticks = 9 * ticks_per_second
const look_ticks = mind.look_seconds * ticks_per_second

// How much of a flock is pushy.
pub type PushyShare = zero | eighth | quarter | half

fn PushyShare.includes(self, duck_number: Size) -> Bool {
  match self {
    :zero => false
    :eighth => duck_number % 8 == 0
    :quarter => duck_number % 4 == 0
    :half => duck_number % 2 == 0
  }
}

// These distances are in feet.
const sight: F32 = 4

const elbow_room: F32 = 1.95
const square_feet_per_duck: F32 = 2.3

// The chance, for each unit of clout, that a duck grabs a pea that's in reach during one tick.
const peck_chance = 0.035

// A crowd gathers at the middle of about this many of its bank's latest peas, but forgets any that
// came before a gap of over a second. So it's steady under a stream of handfuls, and yet one
// handful can place it.
const gathering_peas = 250
const gap_ticks = ticks_per_second

// What anyone can see at a bank. `ducks` and `clout` include those that are on their way to it.
// `splashes` counts all the peas that have ever landed from it, and `since_gap` those since a gap.
pub data Crowd {
  center: Vec2,
  ducks: Size = 0,
  clout: Size = 0,
  splashes: Size = 0,
  since_gap: Size = 0,
  last_splash: Int = -1000,
}

// `landed` counts the peas from each bank that have come down since the last tick.
pub type Lake {
  pub readonly tick: Int = 0,
  pub readonly ducks: List<Duck>,
  pub readonly peas: Peas,
  pub readonly crowds: List<Crowd>,
  pub readonly landed: [Size; bank_count] = [0; bank_count],
  rng: Rng,
}
  claim @tick >= 0
  // Each duck has one belly, and the clout and appetite that go with its manner.
  claim @peas.bellies.size == @ducks.size
  claim every bird in @ducks { bird.mind.clout == bird.manner.clout }
  claim every bird in @ducks { bird.mind.appetite == rules.most_swallowed(bird) }
  // No duck ever expects more than it can swallow.
  claim every bird in @ducks { rules.could_swallow_its_hopes(bird) }
  // Each weighing that a duck keeps, and so that its card may show, adds up.
  claim every bird in @ducks {
    rules.adds_up(bird.mind.reason) and rules.adds_up(bird.passed_up)
  }
  // The crowd that's seen at a bank is the ducks that belong to it.
  claim rules.are_true_crowds(@crowds, @ducks)
  // Each pea that has landed is counted for just one bank.
  claim @crowds.sum(crowd => crowd.splashes) == @peas.thrown
  // No duck is crossing without a reason, or starts its trial of a bank before it's there.
  claim every bird in @ducks {
    if bird.is_crossing {
      bird.mind.reason is not none and bird.mind.looks_here == 0 and not bird.mind.is_scattered
    }
  }

// So many ducks are `scattered` all over the water, and `gathered` says how many more begin at each
// of some banks.
pub fn Lake.new(
  seed: Int,
  scattered: Size,
  gathered: [(Bank, Size)] = [],
  pushy: PushyShare = :eighth,
) -> Lake {
  claim result.tick == 0 and result.ducks.size == scattered + gathered.sum(((_, count)) => count)
  claim every crowd in result.crowds { crowd.splashes == 0 }
  claim result.peas.thrown == 0 and result.landed.all(count => count == 0)
  claim every bird in result.ducks { rules.knows_nothing(bird.mind) }

  var rng = random.new(seed), ducks = List<Duck>()
  var crowds = shore.banks().map(bank => Crowd { center: shore.offshore(bank, 14) })
  for _ in 0..scattered {
    hatch(edit ducks, pushy, none, Vec2.zero(), shore.radii.x, edit rng)
  }

  for (bank, count) in gathered {
    for _ in 0..count {
      hatch(edit ducks, pushy, bank, crowds[bank].center, room_for(count) * 1.2, edit rng)
    }
  }

  for k, bird in ducks {
    invariant rules.are_true_crowds(crowds, ducks[..k])

    crowds[bird.mind.bank].join(bird.mind.clout)
  }

  Lake { peas: Peas(ducks.size), ducks, crowds, rng }
}

// Adds a duck somewhere within `radius` of `center`.
fn hatch(
  edit ducks: List<Duck>,
  pushy: PushyShare,
  home: Bank?,
  center: Vec2,
  radius: F32,
  edit rng: Rng,
) {
  manner: Manner = if pushy.includes(ducks.size) { :pushy } else { :meek }
  at = shore.water_near(center, radius, edit rng)
  ducks.push(Duck(manner, home, at, edit rng))
}

// A pea that was thrown from `bank` hits the water.
pub fn Lake.splash(edit self, bank: Bank, at: Vec2) {
  spec pea = peas.Pea { number: old @peas.thrown, at, landed: old @tick }

  claim identical(@peas.floating, old @peas.floating + [pea])
  claim @peas.sunk == old @peas.sunk and @peas.bellies == old @peas.bellies
  claim identical(@ducks, old @ducks) and @tick == old @tick

  // It's there to be seen once, at the bank that it came from.
  claim every other in 0..bank_count {
    more = if other == bank { 1 } else { 0 }
    @landed[other] == (old @landed)[other] + more
      and @crowds[other].splashes == (old @crowds)[other].splashes + more
  }

  @peas.land(at, @tick)
  @landed[bank] += 1
  @crowds[bank].hear_splash(at, @tick)
}

// Moves on by one tick. What that may do is set out in rules.stet.
pub fn Lake.step(edit self) {
  claim @tick == old @tick + 1 and @ducks.size == old @ducks.size
  claim rules.only_sodden_peas_sink(old @peas, @peas, @tick)
  claim rules.peas_go_to_ducks_in_reach(old @peas, @peas, old @ducks, @tick)
  claim rules.ducks_eat_what_they_reach(old @peas, @peas, old @ducks, @tick)
  claim rules.crowds_stay_put(old @crowds, @crowds)
  claim rules.ducks_think_fairly(old self, self)
  claim rules.ducks_cross_until_they_arrive(old self, self)

  // However those rules are put, no duck sets out, even for its own bank, unless it has just
  // watched peas land there, expects better luck, and gains what the swim costs. And none changes
  // banks in the middle of a swim.
  claim every k, was in old @ducks {
    now = @ducks[k].mind
    if now.bank != was.mind.bank or (@ducks[k].is_crossing and not was.is_crossing) {
      not was.is_crossing
        and was.mind.watching == now.bank
        and 0 < now.impressions[now.bank] <= was.mind.counted + (old @landed)[now.bank]
        and now.reason is some(move)
        and move.expected > now.luck
        and move.gain >= move.cost
    }
  }

  @tick += 1
  cells = Cells.of(@ducks.map(bird => bird.at))
  @share_out_peas(cells)
  @show_splashes()
  spec fed = @ducks
  @end_looks()
  spec decided = @ducks
  @swim(cells)

  // Eating and swimming move no duck to another bank, so its rivals are the same by either count.
  prove every k in 0..@ducks.size {
    rules.rivals_of(k, fed, decided) == rules.rivals_of(k, old @ducks, @ducks)
  } by {
    same_clout(fed[k].mind.watching, decided[..k], @ducks[..k])
    same_clout(fed[k].mind.watching, fed[k + 1..], (old @ducks)[k + 1..])
  }
}

pub fn Lake.duck_nearest(self, at: Vec2) -> Size? {
  List.filled_by(@ducks.size, k => k).min_by(k => (@ducks[k].at - at).length())
}

pub fn Lake.is_left_behind(self, bird: Duck) -> Bool {
  bird.is_left_behind(@crowds[bird.mind.bank].patch(@tick))
}

// ## Eating

fn Lake.share_out_peas(edit self, cells: Cells) {
  proved require has_places_of(cells, @ducks)
  claim identical(self, Lake { ..old self, ducks: @ducks, peas: @peas, rng: @rng })
  claim @ducks.size == old @ducks.size
  claim rules.only_sodden_peas_sink(old @peas, @peas, @tick)
  claim rules.peas_go_to_ducks_in_reach(old @peas, @peas, old @ducks, @tick)
  claim rules.ducks_eat_what_they_reach(old @peas, @peas, old @ducks, @tick)
  claim every k, bird in @ducks {
    has_only_eaten((old @ducks)[k], bird, rules.meals(old @peas, @peas, k), @tick)
  }

  // Going backward, a pea that's moved into a gap has already had its turn.
  for k in reverse 0..@peas.floating.size {
    invariant every j, bird in @ducks {
      has_only_eaten((old @ducks)[j], bird, rules.meals(old @peas, @peas, j), @tick)
    }

    invariant every j in 0..k { identical(@peas.floating[j], (old @peas.floating)[j]) }
    invariant @peas.sunk
      == old @peas.sunk + (old @peas.floating)[k..].count(pea => rules.is_sodden(pea, @tick))
    invariant every j in k..@peas.floating.size {
      rules.floats(@peas.floating[j], old @peas) and not rules.is_sodden(@peas.floating[j], @tick)
    }

    // Both rules of eating hold after each pea's turn, and not just at the end.
    invariant rules.peas_go_to_ducks_in_reach(old @peas, @peas, old @ducks, @tick)
    invariant rules.ducks_eat_what_they_reach(old @peas, @peas, old @ducks, @tick)

    pea = @peas.floating[k]
    if @tick - pea.landed > float_ticks {
      @peas.sink(k)
    } else if @scramble_for(pea.at, cells) is some(winner) {
      @peas.feed(k, winner)
      @ducks[winner].mind.catch_pea()
      @ducks[winner].ate = @tick
    }
  }
}

// Lures the ducks that can see a pea, and returns the one that grabs it, if any does. Of those in
// reach, each one's chance is in proportion to its clout.
fn Lake.scramble_for(edit self, pea: Vec2, cells: Cells) -> Int? {
  proved require has_places_of(cells, @ducks)
  claim identical(self, Lake { ..old self, ducks: @ducks, rng: @rng })
  claim are_only_lured(old @ducks, @ducks)
  claim if result is some(k) { can_grab(old @ducks, k, pea, @tick) }

  var luck_needed = @rng.float(), winner: Int? = none
  cells.each_near(pea, sight, (k, offset) => {
    invariant are_only_lured(old @ducks, @ducks)
    invariant if winner is some(j) { can_grab(old @ducks, j, pea, @tick) }

    edit bird = @ducks[k]
    if not bird.can_peck(@tick) { return }
    bird.notice(-offset)
    if winner is none and offset.length() < bird.manner.reach {
      luck_needed -= peck_chance * F64(bird.mind.clout)
      if luck_needed < 0 { winner = k }
    }
  })

  winner
}

// ## Choosing

fn Lake.show_splashes(edit self) {
  claim identical(self, Lake { ..old self, ducks: @ducks, landed: [0; bank_count] })
  claim @ducks.size == old @ducks.size
  claim every k, was in old @ducks {
    identical(@ducks[k], Duck { ..was, mind: @ducks[k].mind })
      and @ducks[k].mind.has_seen(was.mind, (old @landed)[was.mind.watching])
  }

  for edit bird in @ducks { bird.mind.see(@landed) }
  @landed = [0; bank_count]
}

// The ducks' looks are staggered, so that a few end at each tick.
fn Lake.end_looks(edit self) {
  claim has_only_regrouped(old self, self)
  claim every k, was in old @ducks {
    if rules.is_look_over(k, @tick) {
      has_reconsidered(
        was,
        @ducks[k],
        rules.rivals_of(k, old @ducks, @ducks),
        was_left_behind(was, old @crowds),
        old @crowds,
      )
    } else {
      identical(@ducks[k], was)
    }
  }

  // Who's left behind goes by the crowds as they were before any of this tick's moves.
  crowds = copy @crowds
  for k in @tick % look_ticks..@ducks.size by look_ticks {
    invariant rules.is_look_over(k, @tick)
    invariant every j, was in old @ducks {
      if j >= k or not rules.is_look_over(j, @tick) { identical(@ducks[j], was) }
    }

    invariant every j, was in old @ducks {
      if j < k and rules.is_look_over(j, @tick) {
        has_reconsidered(
          was,
          @ducks[j],
          rules.rivals_of(j, old @ducks, @ducks),
          was_left_behind(was, old @crowds),
          old @crowds,
        )
      }
    }

    // The crowd that this duck sees has the moves of those ahead of it, and of none behind.
    spec earlier = @ducks
    spec watched = earlier[k].mind.watching
    prove identical(earlier[k..], (old @ducks)[k..])
    prove rules.clout_at(watched, earlier[k..])
      == rules.clout_at(watched, earlier[k + 1..])
        + (if earlier[k].mind.bank == watched { Int(earlier[k].mind.clout) } else { 0 })
    prove rivals_in(@crowds, earlier[k]) == rules.rivals_of(k, old @ducks, earlier)
    @reconsider(k, @ducks[k].is_left_behind(crowds[@ducks[k].mind.bank].patch(@tick)))
    prove every j in 0..k + 1 { identical(@ducks[..j], earlier[..j]) }

    prove has_reconsidered(
      (old @ducks)[k],
      @ducks[k],
      rules.rivals_of(k, old @ducks, @ducks),
      was_left_behind((old @ducks)[k], old @crowds),
      old @crowds,
    )
  }
}

fn Lake.reconsider(edit self, k: Size, is_left_behind: Bool) {
  require k < @ducks.size
  proved require not (is_left_behind and @ducks[k].is_crossing)
  spec was = (old @ducks)[k]
  spec others = rivals_in(old @crowds, was)

  claim has_only_regrouped(old self, self)
  claim every j, bird in @ducks { j == k or identical(bird, (old @ducks)[j]) }
  claim has_reconsidered(was, @ducks[k], others, is_left_behind, old @crowds)

  // The move that the viewer is shown as passed up is the one that the duck really weighed.
  claim if (was.mind.watching != was.mind.bank or is_left_behind) and not @ducks[k].is_crossing {
    crowd = (old @crowds)[was.mind.watching]
    @ducks[k].passed_up is some(move)
      and move.bank == was.mind.watching
      and move.saw_peas == (was.mind.counted > 0)
      and rules.is_weighed(move, @ducks[k].mind, others, rules.swim_seconds(was, crowd))
  }

  next = @bank_to_watch()
  swim = @swim_seconds(@ducks[k], @ducks[k].mind.watching)
  edit bird = @ducks[k]
  (home, watched) = (bird.mind.bank, bird.mind.watching)
  rivals = @crowds[watched].clout - (if watched == home { bird.mind.clout } else { 0 })
  bird.mind.end_look(not bird.is_crossing, next)
  if bird.mind.consider(watched, rivals, swim, is_left_behind: is_left_behind) {
    (bird.is_crossing, bird.paid_for, bird.passed_up) = (true, @crowds[watched].center, none)
    @crowds[home].leave(bird.mind.clout)
    @crowds[watched].join(bird.mind.clout)
  } else if (watched != home or is_left_behind) and not bird.is_crossing {
    bird.passed_up = bird.mind.weigh(watched, rivals, swim)
  }
}

// Splashes catch a duck's eye, but now and then it glances at a quiet bank too.
fn Lake.bank_to_watch(edit self) -> Bank {
  weights = @crowds.map(crowd => if crowd.is_fed(@tick) { 5.0 } else { 1.0 })
  @rng.weighted(weights) else panic("every weight is above 0")
}

fn Lake.swim_seconds(self, bird: Duck, bank: Bank) -> Size {
  spec exact = (@crowds[bank].center - bird.at).length() / 9

  // Give or take a millisecond, it's what the distance takes or up to a second more.
  claim if 0 < exact <= 1000 { exact - 0.001 < F32(result) < exact + 1.001 }

  feet = (@crowds[bank].center - bird.at).length()
  (feet / duck.crossing_speed).ceil().to_int_clamped(1, 1000)
}

// ## Swimming

fn Lake.swim(edit self, cells: Cells) {
  claim identical(self, Lake { ..old self, ducks: @ducks }) and @ducks.size == old @ducks.size
  claim every k, was in old @ducks { has_only_swum(was, @ducks[k], @crowds) }

  patches = @crowds.map(crowd => crowd.patch(@tick))
  for k in 0..@ducks.size {
    invariant @ducks.size == old @ducks.size
    invariant every j, was in old @ducks {
      if j < k { has_only_swum(was, @ducks[j], @crowds) } else { identical(@ducks[j], was) }
    }

    var shove = Vec2.zero()
    cells.each_near(@ducks[k].at, elbow_room, (other, offset) => {
      shove += @ducks[k].shove_from(@ducks[other], offset)
    })

    edit bird = @ducks[k]
    bird.swim(patches[bird.mind.bank], shove, @tick)
  }
}

// ## Crowds

// The radius of a circle that this many ducks would fill.
fn room_for(ducks: Size) -> F32 { sqrt(F32(ducks) * square_feet_per_duck / F32(pi) + 25) }

pub fn Crowd.radius(self) -> F32 { room_for(@ducks) }

fn Crowd.is_fed(self, tick: Int) -> Bool { tick - @last_splash < 2 * look_ticks }

fn Crowd.patch(self, tick: Int) -> Patch {
  Patch { center: @center, radius: @radius(), is_fed: @is_fed(tick) }
}

fn Crowd.hear_splash(edit self, at: Vec2, tick: Int) {
  @since_gap = if tick - @last_splash > gap_ticks { 1 } else { @since_gap + 1 }
  @center = @center.mix(at, 1 / F32(min(@since_gap, gathering_peas)))
  (@splashes, @last_splash) = (@splashes + 1, tick)
}

fn Crowd.join(edit self, clout: Size) { (@ducks, @clout) = (@ducks + 1, @clout + clout) }

fn Crowd.leave(edit self, clout: Size) { (@ducks, @clout) = (@ducks - 1, @clout - clout) }
