// The tests of the whole program are in scenes/, with a file for each subject. They run the real
// main on a simulated machine. scenes/stage.tests sets a scene, and scenes/vendors.tests plays its
// helpers.
import server/scenarios

// This is here because only main's own test module can name `main`.
pub fn install(files: [(Str, [u8])], other_programs: concurrent fn(Str) -> u8, steps: fn()) {
  scenarios.run(main, autostart: false, files: files, other_programs: other_programs, steps)
}
