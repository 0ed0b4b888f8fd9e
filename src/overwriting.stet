// Refuses a run whose results would overwrite its scene or each other.
//
// A still and a shot both compare the files that are there, by identity. They're meant to differ in
// three ways:
// - Standard output is always one of a shot's results, but is a still's only without --out.
// - A still is checked again once its drawing exists. A shot is checked only before it starts, so
//   it also refuses a link to a file that isn't there yet.
// - A still stops at a file that it may not look at. A shot goes on until it has to write there,
//   since that's how a link out of its folder looks.
part of main

fn refuse_still_overwriting(options: Options) {
  var files = List<(Path, Str)>()
  if scene_path(options) is some(file) { files.push((file, "the scene")) }
  if (options.out?.path() else stdout_path()) is some(file) { files.push((file, "the drawing")) }
  if options.report is some(file) { files.push((file.path(), "the report")) }

  var owners = Owners {}
  for i, (file, owner) in files {
    // If the last has nothing to overwrite, any trouble with it can wait until it's written.
    if i == files.size - 1 and owners.by_file.is_empty() { break }
    if look_at(file) is some(stat) { owners.add(stat, owner) }
  }
}

fn refuse_shot_overwriting(folder: Path, frames: Int, options: Options) {
  var owners = Owners {}
  if scene_path(options) is some(file) { owners.add_for_shot(file, "the scene") }
  if stdout_path() is some(file) { owners.add_for_shot(file, "standard output") }
  for frame in 1..=frames {
    for name in [drawing_name(frame), report_name(frame)] {
      owners.add_for_shot(result_path(folder, name), name)
    }
  }
}

fn scene_path(options: Options) -> Path? { options.scene.path() else if_redirected("/dev/stdin") }
fn stdout_path() -> Path? { if_redirected("/dev/stdout") }

// A stream counts only if it's redirected to a file, since one terminal is often both.
fn if_redirected(stream: Path) -> Path? {
  if look_at(stream)?.kind is some(:file) { stream } else { none }
}

fn look_at(file: Path) -> io.Stat? {
  io.stat(file) catch e { fail lost_output(e) }
}

// What each file is for. A shot may have 20,000, so they're looked up by device and inode instead
// of compared in pairs.
data Owners { by_file: Map<(Int, Int), Text> = Map() }

// Refuses if the file already has an owner.
fn Owners.add(edit self, stat: io.Stat, owner: Str) {
  if @by_file.get((stat.device, stat.inode)) is some(earlier) {
    fail Stop { exit: :bad_input, message: "{owner} would overwrite {earlier}" }
  }

  @by_file[(stat.device, stat.inode)] = owner
}

fn Owners.add_for_shot(edit self, file: Path, owner: Str) {
  (found, is_dangling) = {
    target = io.stat(file)
    (target, target is none and file_details.metadata(file, follow: false) is not none)
  } catch e {
    if e.reason is :denied { return }  // What's out of reach can't be overwritten.
    fail lost_output(e)
  }

  if is_dangling {
    fail Stop {
      exit: :bad_input,
      message: "{owner} is a link to a file that isn't there yet, so it could overwrite another result",
    }
  }

  if found is some(stat) { @add(stat, owner) }
}
