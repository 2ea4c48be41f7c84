// What the tests of a whole simulation share.
import ../host { Host }
import ../simulation { Action, Simulation }

pub const host_names: List<Text> = ["ann", "bo", "cy", "dee", "eve"]
pub const ann = 0
pub const bo = 1
pub const cy = 2
pub const dee = 3

// Returns all that was said.
pub fn play_all(edit simulation: Simulation, actions: [Action]) -> ignorable Text {
  actions.map(action => simulation.play(action)).join("")
}

// A simulation that has played these actions.
pub fn after(actions: [Action], host_count: Size = 4, seed: Int = 1) -> Simulation {
  var simulation = Simulation(host_names[..host_count], seed)
  play_all(edit simulation, actions)
  simulation
}

pub fn board_texts(host: Host) -> List<Text> { host.record.board().map(((_, post)) => post.text) }
