// A small chart of how a bank's share of the ducks has been chasing its share of the food.
import ../shares { Shares }

pub view Trend(history: [Shares]) {
  food = history.map(past => past.food_or_zero())
  ducks = history.map(past => past.ducks)

  // Both lines have one scale, which starts at 0 and never blows a few percent up to look large.
  top = max(30, max(food.max() else 0, ducks.max() else 0))

  <svg
    class="trend"
    viewBox="0 0 {max(food.size - 1, 1)} {top}"
    preserveAspectRatio="none"
    aria-hidden="true"
  >
    <polyline class="ducks" points={points(ducks, top)}/>
    <polyline class="food" points={points(food, top)}/>
  </svg>
}

fn points(line: [Int], top: Int) -> Text {
  List.filled_by(line.size, k => "{k},{top - line[k]}").join(" ")
}

expect points([0, 10, 30], 30) == "0,30 1,20 2,0"
