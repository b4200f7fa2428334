// A scene is a test that runs the real server on a simulated network, disk and clock. They're in
// src/scenes/, with a file for each subject. This is here because `main` is private.
import server/scenarios

pub fn with_server(scenario: fn()) { scenarios.run(main, scenario) }
