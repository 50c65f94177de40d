// Tests of the page as it opens.
import test_tabs { css, open_blank_tab, open_tab, wait }
import lake/shore { boathouse, old_ferry, orchard }
import ./helpers/tabs { open_laptop, open_pond }
import ./report { BankReport }
import ./world

with test_tabs

test "a browser with no GPU is told so" {
  tab = open_tab("/")
  wait(1s)
  expect tab.is_visible("This page needs WebGPU.")
}

test "the page opens playing, unless the device asks for reduced motion" {
  expect open_tab("/").attribute("Play", "aria-pressed") == "true"

  still = open_blank_tab()
  still.set_reduced_motion(true)
  still.visit("/")
  expect still.attribute("Pause", "aria-pressed") == "true"
}

fn tag_text(title: Str, seen: BankReport) -> Text {
  "{shore.name(seen.bank)} {title} {seen.shares.food_or_zero()}% of food {seen.shares.ducks}% of ducks"
}

test "the tags and the ledger give the pond's figures" {
  set_time_limit(5m)
  tab = open_pond()
  opening = world.open()
  (banks, lake) = (opening.report().banks, opening.pond.lake)
  expect tab.texts(css(".tag")).filter(text => not text.contains("Nobody")) == [
    tag_text("Erratic", banks[boathouse]),
    tag_text("Generous", banks[old_ferry]),
    tag_text("Stingy", banks[orchard]),
  ]

  // The erratic feeder's tag comes first. It has much of the food and few of the ducks.
  (food, ducks) =
    (tab.bounding_boxes(css(".trend .food"))[0], tab.bounding_boxes(css(".trend .ducks"))[0])
  expect food.y + food.height < ducks.y and food.width > 50.0

  (thrown, eaten) = (lake.peas.thrown.with_commas(), lake.peas.eaten().with_commas())
  floating = lake.peas.floating.size.with_commas()
  expect tab.texts(css(".ledger p")) == [
    "{thrown} peas = {eaten} eaten + {floating} floating + {lake.peas.sunk} sunk",
    "{lake.ducks.count(bird => bird.is_crossing)} of 2,400 ducks are on their way",
    "Pushy white ducks: 13% of the flock, 25% of the meals",
  ]
}

test "the opening pond has 4,497 peas, and only its three feeders' banks have tags" {
  set_time_limit(5m)
  tab = open_laptop()
  expect tab.texts(css(".ledger p"))[0] == "4,497 peas = 2,441 eaten + 2,056 floating + 0 sunk"
  expect tab.texts(css(".tag small")) == ["Boathouse", "Old Ferry", "Orchard"]
}
