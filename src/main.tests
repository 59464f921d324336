// Scenes run the real main on a simulated network, disk and clock. office.tests has their people.
import random
import sim
import tasks
import server/scenarios { Call }
import ./account { joined }  // so that stet eval has it

// Starts the server and runs a scene. Mail goes to a simulated relay.
pub fn play(scene: fn()) {
  settings: [Str] = [
    "ADMIN_EMAIL=admin@example.com",
    "ADMIN_PASSWORD=a-password",
    "SMTP={scenarios.mail_relay_address("smtp")}",
    "MAIL_FROM=app@example.com",
    "SITE_URL=https://app.example",
  ]

  scenarios.run(main, settings: settings, scene)
}

// Sends the calls at once, starting them in an order that the seed picks. Each status is in the
// same place as its call.
pub fn send_shuffled(calls: [Call], seed: sim.Seed) -> List<Int> {
  var order = List.filled_by(calls.size, i => Int(i)), rng = random.new(seed)
  rng.shuffle(edit order)
  statuses = send_at_once(order.map(i => calls[i]))
  List.filled_by(calls.size, i => statuses[order.find(i) else never])
}

// The rest of the scene runs again for each order in which the server's tasks are tried.
pub fn send_at_once(calls: [Call]) -> List<Int> {
  simulate(only: [], () => tasks.map_index(calls.size, i => calls[i].send().status()))
}
