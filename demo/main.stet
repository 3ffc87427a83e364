// Evenly spaced cars set off around a ring, and jam for no reason but their own hesitation.
// Each line is one tick, and traffic moves to the right. A digit is a car's speed, and # is a car
// in a jam.

import random
import traffic { JamEvent, JamRule, Network, Simulation, Vehicle }

const cells = 72

fn picture(sim: Simulation) -> Text {
  var row = List<Text>.filled(cells, " ")
  for position in sim.positions() {
    is_jammed = sim.jams().any(jam => jam.vehicles.has(position.id))
    row[position.front.cell] = if is_jammed { "#" } else { "{position.speed}" }
  }

  row.join("")
}

fn news(event: JamEvent) -> Text {
  what = match event.change {
    :formed => "forms"
    :split_from(parent) => "splits from jam {Int(parent)}"
    :merged_into(heir) => "runs into jam {Int(heir)}"
    :cleared => "clears, with a drift of {event.jam.drift}"
  }

  " jam {Int(event.jam.id)} {what}"
}

fn main() {
  var network = Network()
  ring = network.add_road(cells, speed_limit: 5)
  network.join([ring.lane(0)], into: ring.lane(0))

  var sim = Simulation(network, JamRule { min_vehicles: 5 }), rng = random.new(3)
  for cell in 0..cells by 4 { sim.place(Vehicle { route: List.filled(2, ring) }, cell) }
  while sim.counts().traveling > 0 {
    report = sim.tick(_ => rng.float())
    Console.print("|{picture(sim)}|{report.jam_events.map(news).join(";")}")
  }
}
