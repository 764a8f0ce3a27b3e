// Runs the real server on a simulated network, disk and clock. The tests that do so are in
// server_tests/, which has a file for each subject.
import server/scenarios

pub fn with_server(scenario: fn()) { scenarios.run(main, scenario) }

// The scenario starts the server itself.
pub fn with_stopped_server(scenario: fn()) { scenarios.run(main, autostart: false, scenario) }

pub const office_key = "office-key-2027"

pub fn with_keyed_server(scenario: fn()) {
  scenarios.run(main, settings: ["CREATE_KEY={office_key}"], scenario)
}
