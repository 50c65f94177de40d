type Fate = floating | sunk | inside(duck: Int)
type Event = land | sink(pick: u8) | feed(pick: u8, duck: u8)

// The model writes down the fate of each pea by its number, where the real thing only keeps counts.
test "the counts agree with a list of every pea's fate" (events: List<Event>) {
  var peas = Peas.new(3), fates = List<Fate>()
  for event in events {
    afloat = peas.floating.size
    match event {
      :land => {
        peas.land(Vec2.zero(), 0)
        fates.push(:floating)
      }
      :sink(pick) if afloat > 0 => {
        fates[peas.floating[Int(pick) % afloat].number] = :sunk
        peas.sink(Int(pick) % afloat)
      }
      :feed(pick, duck) if afloat > 0 => {
        fates[peas.floating[Int(pick) % afloat].number] = :inside(Int(duck) % 3)
        peas.feed(Int(pick) % afloat, Int(duck) % 3)
      }
      else => {}
    }
  }

  expect peas.thrown == fates.size
  expect peas.floating.size == fates.count(fate => fate == :floating)
  expect peas.floating.all(pea => fates[pea.number] == :floating)
  expect peas.sunk == fates.count(fate => fate == :sunk)
  expect peas.eaten() == fates.count(fate => fate is :inside(_))
  for duck in 0..3 {
    expect peas.bellies[duck] == fates.count(fate => fate == :inside(duck))
  }
}
