// These helpers run the real main on a simulated machine. The tests are in command/, by subject.
import file_details
import server/scenarios { CommandResult, read_file_bytes, run_command }
import ./pictures { Pixel, black_pixel, pixels_in, white_pixel }

// Runs a test's commands on a machine that has this layout in the file "in".
pub fn with_layout(text: Str, scene: fn()) {
  scenarios.run(main, autostart: false, files: [("in", text)], scene)
}

// A small print keeps the tests quick.
pub fn run_lace(arguments: Str) -> CommandResult { run_command("--size 8 {arguments}") }

pub fn refusal(message: Str) -> CommandResult {
  CommandResult { exit_code: 2, stderr: "lace: {message}\n" }
}

pub fn stopped_by_overlap(stdout: Str) -> CommandResult {
  stderr = "lace: circles still overlap, so no print was made\n"
  CommandResult { exit_code: 1, stdout, stderr }
}

pub fn is_saved(path: Str) -> Bool { read_file_bytes(path) is not none }

pub fn pixels_of(path: Str, size: Int = 8) -> List<Pixel> {
  ppm = read_file_bytes(path) else panic("there's no {path}")
  pixels_in(ppm, size)
}

pub fn black_count_of(path: Str, size: Int = 8) -> Int {
  pixels = pixels_of(path, size)
  expect pixels.all(pixel => pixel == black_pixel or pixel == white_pixel)
  pixels.count(pixel => pixel == black_pixel)
}

pub fn make_link(target: Str, at: Str, is_hard: Bool = false) {
  (target_path, link_path) = (system.any_path(target), system.any_path(at))
  scenarios.main_host().edit_disk(disk => {
    with Fs, Disk, FileInfo, FileControl = edit disk {
      if is_hard {
        file_details.make_hard_link(target_path, link_path)
      } else {
        file_details.make_symlink(target_path, link_path)
      }
    }
  })
}
