// Starts the real main on a simulated network, disk and clock, for the tests in scenes/.
import server/scenarios

// Time in the lane passes only by ADVANCE, so that a test can stop it at an exact moment.
pub fn with_server(scenario: fn()) {
  scenarios.run(main, settings: ["--port", "8090", "--manual"], scenario)
}

pub fn in_real_time(scenario: fn()) { scenarios.run(main, settings: ["--port", "8090"], scenario) }
