// What one duck knows, and how it chooses where to feed. It's all in whole numbers, so that the
// rule for changing banks can be proved.
//
// A duck's life is a series of looks. During each, it watches one bank and counts the peas that
// land there. When the look ends, it compares its likely share of those with its own recent
// catches.
pub module

import ./shore { Bank, bank_count }

pub const look_seconds = 3

// A duck plans this far ahead, so a move has to pay for itself within that time.
pub const plan_seconds = 36

// Food is counted in crumbs, which are thousandths of a pea, so that small shares don't round to 0.
pub const crumbs_per_pea = 1000

// A second of hard swimming burns this many crumbs.
const effort = 10

// A duck's luck is an average over about this many looks.
const memory_looks = 12

// A duck gives a bank a trial of this many looks before it thinks of leaving.
pub const trial_looks = 7

// How much of the food a duck can grab, compared with its neighbors.
pub type Clout = Int where 1 <= it <= 3

// What a duck makes of a move to a bank's crowd. `luck` is what it was catching as it weighed that,
// and `expected` is what it would catch there, both in crumbs for each look. `gain` is how many
// more crumbs that comes to over the whole plan, and `cost` is the crumbs that the swim takes.
// `saw_peas` is whether any landed in its last look there, since its share of a few may round to 0.
pub data Prospect { bank: Bank, saw_peas: Bool, luck: Int, expected: Int, gain: Int, cost: Int }

// `luck` is the crumbs that the duck has lately been catching in each look, `appetite` is the most
// that it can swallow in that time, and `impressions` has the peas that it believes land at each
// bank in it. `caught` and `counted` are the peas that it has eaten and watched in this look.
// `reason` is why it made its latest swim, if it has made one. A scattered duck began the run away
// from any crowd, and hasn't yet chosen a bank.
pub type Mind {
  pub readonly clout: Clout,
  pub readonly appetite: Size,
  pub readonly bank: Bank,
  pub readonly is_scattered: Bool,
  pub readonly reason: Prospect? = none,
  pub readonly watching: Bank,
  pub readonly luck: Int = 0,
  pub readonly looks_here: Int = 0,
  pub readonly impressions: [Int; bank_count] = [0; bank_count],
  pub readonly caught: Int = 0,
  pub readonly counted: Int = 0,
}
  claim if @reason is some(move) { move.bank == @bank and move.gain >= move.cost > 0 }
  claim @luck >= 0 and @looks_here >= 0 and @caught >= 0 and @counted >= 0
  claim every peas in @impressions { peas >= 0 }

pub Mind is Equal

// A duck starts out knowing nothing of any bank. A scattered one is ready to move at once, and any
// other gives its first bank a trial.
pub fn Mind.new(clout: Clout, appetite: Size, bank: Bank, is_scattered: Bool = true) -> Mind {
  claim result.counted == 0 and every peas in result.impressions { peas == 0 }
  claim result.caught == 0 and result.luck == 0 and result.reason is none
  claim result.clout == clout and result.appetite == appetite and result.bank == bank
  claim result.looks_here == 0 and result.is_scattered == is_scattered

  Mind { clout, appetite, bank, is_scattered, watching: bank }
}

pub fn Mind.is_on_trial(self) -> Bool { not @is_scattered and @looks_here < trial_looks }

pub spec fn Mind.differs_only_in_catches(self, other: Mind) -> Bool {
  identical(self, Mind { ..other, caught: @caught })
}

pub fn Mind.catch_pea(edit self) {
  claim @caught == old @caught + 1
  claim @differs_only_in_catches(old self)

  @caught += 1
}

pub spec fn Mind.has_seen(self, before: Mind, peas: Int) -> Bool {
  @counted == before.counted + peas and identical(self, Mind { ..before, counted: @counted })
}

// `landed` has the peas that have just hit the water from each bank. The duck misses all but those
// of the bank that it's watching.
pub fn Mind.see(edit self, landed: [Size; bank_count]) {
  claim @counted == old @counted + landed[@watching]
  claim identical(self, Mind { ..old self, counted: @counted })

  @counted += landed[@watching]
}

// A duck's luck after one more look at its own bank, in which it caught `peas`. That's the mean of
// its looks there, until it has had twelve, and from then on each new one counts for a twelfth.
pub spec fn Mind.luck_after(self, peas: Int) -> Int {
  looks = min(@looks_here + 1, 12)
  (@luck * (looks - 1) + peas * crumbs_per_pea) / looks
}

// What it believes of the bank that it's watching, after a look in which it counted `peas`.
pub spec fn Mind.impression_after(self, peas: Int) -> Int {
  believed = @impressions[@watching]
  if peas <= believed { peas } else { believed + (peas - believed + 1) / 2 }
}

// Ends a look, and turns to watch `next`. A duck that's still on its way can't yet judge its luck.
pub fn Mind.end_look(edit self, has_arrived: Bool, next: Bank) {
  spec watched = old @watching
  spec crumbs = old @caught * crumbs_per_pea

  claim @bank == old @bank and @watching == next and @counted == 0
  claim @caught == 0 and @reason == old @reason and @is_scattered == old @is_scattered
  claim @clout == old @clout and @appetite == old @appetite

  // Its luck comes from its own catches, and stands still while it's on its way.
  claim @looks_here == old @looks_here + (if has_arrived { 1 } else { 0 })
  claim @luck == if has_arrived { (old self).luck_after(old @caught) } else { old @luck }

  // A look never leaves it feeling better or worse off than both its past and what it just caught,
  // and its first look at a new bank wipes out the luck that it had at the last.
  claim min(old @luck, crumbs) <= @luck <= max(old @luck, crumbs)
  claim if has_arrived and old @looks_here == 0 { @luck == crumbs }

  // It never believes in more peas than it has just seen, nor learns of a bank that it didn't
  // watch.
  claim old @counted / 2 <= @impressions[watched] <= old @counted
  claim (@impressions[watched] > 0) == (old @counted > 0)
  claim @impressions[watched] == (old self).impression_after(old @counted)
  claim every bank in 0..bank_count {
    bank == watched or @impressions[bank] == (old @impressions)[bank]
  }

  // A duck is slow to be impressed and quick to be disappointed.
  @impressions[@watching] = min(@counted, (@impressions[@watching] + @counted + 1) / 2)
  if has_arrived {
    @looks_here += 1
    weight = min(@looks_here, memory_looks)
    @luck = (@luck * (weight - 1) + @caught * crumbs_per_pea) / weight
  }

  (@watching, @caught, @counted) = (next, 0, 0)
}

// The crumbs in each look that would be its share at a bank, where the others' clout is `rivals`,
// or as much of that as it can swallow.
pub spec fn Mind.share_at(self, bank: Bank, rivals: Int) -> Int {
  require rivals >= 0

  min(@impressions[bank] * crumbs_per_pea * @clout / (rivals + @clout), @appetite)
}

// How many more crumbs than now it would catch in 36 seconds, if it had that share.
pub spec fn Mind.gain_from(self, share: Int) -> Int { (share - @luck) * 36 / 3 }

// The meals that are missed in a swim, and a hundredth of a pea for each second's effort.
pub spec fn swim_cost(share: Int, seconds: Int) -> Int {
  share * seconds / 3 + 10 * max(seconds, 1)
}

// Weighs a move to a bank that's `swim_seconds` away, where the ducks' clout adds up to `rivals`.
pub fn Mind.weigh(self, bank: Bank, rivals: Size, swim_seconds: Size) -> Prospect {
  claim result.bank == bank and result.luck == @luck
  claim result.saw_peas == (@impressions[bank] > 0)
  claim result.expected == @share_at(bank, rivals)
  claim result.gain == @gain_from(result.expected)
  claim result.cost == swim_cost(result.expected, swim_seconds)

  // A swim is never free, and costs at least the meals that are missed on the way.
  claim result.cost > result.expected * swim_seconds / look_seconds

  expected = min(@impressions[bank] * crumbs_per_pea * @clout / (rivals + @clout), @appetite)
  gain = (expected - @luck) * plan_seconds / look_seconds
  cost = expected * swim_seconds / look_seconds + effort * max(swim_seconds, 1)
  Prospect { bank, saw_peas: @impressions[bank] > 0, luck: @luck, expected, gain, cost }
}

// Moves to a bank if that looks worth the swim, and says whether it did. Only a duck that's left
// behind can move to its own. Nothing else changes a duck's bank.
pub fn Mind.consider(
  edit self,
  bank: Bank,
  rivals: Size,
  swim_seconds: Size,
  is_left_behind: Bool = false,
) -> Bool {
  spec prospect = (old self).weigh(bank, rivals, swim_seconds)
  spec is_free_to_go = (bank != old @bank or is_left_behind) and not (old self).is_on_trial()

  claim result == (is_free_to_go and prospect.gain >= prospect.cost)
  claim if result { @bank == bank and @reason == prospect } else { identical(self, old self) }
  claim @impressions == old @impressions and @counted == old @counted and @clout == old @clout
  claim @luck == old @luck and @caught == old @caught and @watching == old @watching
  claim @appetite == old @appetite
  claim if result { @looks_here == 0 and not @is_scattered }

  // It never sets out for a bank where it has seen nothing thrown, or where it expects to do no
  // better, or that's too far to reach within its plan.
  claim if result { @impressions[bank] > 0 }
  claim if result { prospect.expected > old @luck }
  claim if result { swim_seconds < plan_seconds }

  if (bank == @bank and not is_left_behind) or @is_on_trial() { return false }
  move = @weigh(bank, rivals, swim_seconds)
  if move.gain < move.cost { return false }
  (@bank, @reason, @looks_here, @is_scattered) = (bank, move, 0, false)
  true
}
