// Starts the real server on a simulated network, disk and clock. The tests that use it are called
// scenes, and are in scenes/, a file for each subject.
import server/scenarios

pub fn settings_for_admin(name: Str) -> List<Text> {
  ["ADMIN_NAME={name}", "ADMIN_PASSWORD={name} password"]
}

pub fn with_server(scenario: fn()) {
  scenarios.run(main, settings: settings_for_admin("admin"), scenario)
}

// Its data folder has these files, and the scene has to start it.
pub fn with_stopped_server(files: [(Str, [u8])], scenario: fn()) {
  scenarios.run(main, autostart: false, () => {
    for (name, contents) in files { scenarios.write_file("data/{name}", contents) }
    scenario()
  })
}
