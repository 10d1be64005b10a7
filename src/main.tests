// The tests of the running server are in tests/, with a file for each subject.
import server/scenarios

// Runs the real server on a simulated network, disk and clock. Mia is its first manager.
pub fn with_server(scene: fn()) {
  scenarios.run(main, settings: ["MANAGER_NAME=mia", "MANAGER_PASSWORD=mia password"], scene)
}
