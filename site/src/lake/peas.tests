import shading { vec2 }

type Fate = floating | sunk | inside(duck: Int)
type Event = land | sink(pick: u8) | feed(pick: u8, duck: u8)

// The model writes down the fate of each pea by its number, where the real thing only keeps counts.
// Each pea lands at a place and a tick of its own, to show that nothing disturbs those that stay.
test "the counts agree with a list of every pea's fate" (events: List<Event>) {
  var peas = Peas.new(3), fates = List<Fate>()
  for event in events {
    afloat = peas.floating.size
    match event {
      :land => {
        peas.land(vec2(F32(fates.size), 1), fates.size * 2)
        fates.push(:floating)
      }
      :sink(pick) if afloat > 0 => {
        fates[peas.floating[Int(pick) % afloat].number] = :sunk
        peas.sink(Int(pick) % afloat)
      }
      :feed(pick, duck) if afloat > 0 => {
        fates[peas.floating[Int(pick) % afloat].number] = :inside(Int(duck) % 3)
        peas.feed(Int(pick) % afloat, Int(duck) % 3)
      }
      else => {}
    }
  }

  expect peas.thrown == fates.size
  expect peas.floating.size == fates.count(fate => fate == :floating)
  expect peas.floating.all(pea => fates[pea.number] == :floating)
  expect peas.floating.all(pea => pea.at == vec2(F32(pea.number), 1))
  expect peas.floating.all(pea => pea.landed == pea.number * 2)
  expect peas.sunk == fates.count(fate => fate == :sunk)
  expect peas.eaten() == fates.count(fate => fate is :inside(_))
  for duck in 0..3 {
    expect peas.bellies[duck] == fates.count(fate => fate == :inside(duck))
  }
}
