// Small systems that several files ask about.

import atms { Atms }
import ./helpers { assuming }

pub fn car() -> Atms<Text> {
  var car = Atms<Text>.new(work_limit: 1000)
  for option in ["sunroof", "roof rack", "tow bar"] { car.assume(option) }
  car.justify(["roof rack"], "carries bikes")
  car.justify(["tow bar"], "carries bikes")
  car.justify([], "has wheels")
  car.contradict(["sunroof", "roof rack"])
  car
}

pub const colours: List<Text> = ["red", "green", "blue"]
pub const colour_pairs: List<List<Text>> = [["blue", "green"], ["blue", "red"], ["green", "red"]]

pub fn one_colour() -> Atms<Text> {
  var car = assuming(colours)
  car.at_most_one(colours)
  car
}

// Each of the choices is supported by either of two assumptions, so all of them together have
// 2^count minimal sets.
pub fn add_choices(edit system: Atms<Text>, count: Size) -> List<Text> {
  for n in 0..count {
    for option in ["left {n}", "right {n}"] {
      system.assume(option)
      system.justify([option], "choice {n}")
    }
  }

  List.filled_by(count, n => "choice {n}")
}
