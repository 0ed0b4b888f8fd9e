// Plays a scene's frames as one foam, and saves each in a folder.
part of main

fn drawing_name(frame: Int) -> Text { "{frame.zero_pad(4)}.svg" }
fn report_name(frame: Int) -> Text { "{frame.zero_pad(4)}.json" }

fn play(options: Options, folder: Path) -> u8 {
  first = read_scene(options)
  animation = first.animation
    else fail Stop { exit: :bad_input, message: `--shot needs a scene that gives "frames"` }

  refuse_overwriting_in(folder, animation.frames, options)
  var outcome = settle_afresh(first, options)
  palette = Palette.of(first, outcome)
  io.make_folders(folder) catch e { fail Stop { exit: :lost_output, message: "{e}" } }
  write_frame(folder, 1, first, outcome, Pops {}, palette)

  var unsettled = Int(not outcome.verdict.is_settled())
  for frame in 2..=animation.frames {
    scene = first.at_frame(animation, frame) catch _ { panic("parsing checked every frame") }
    next = settle.follow(scene, outcome)
    write_frame(folder, frame, scene, next, Pops.between(outcome.layout, next.layout), palette)
    unsettled += Int(not next.verdict.is_settled())
    outcome = next
  }

  frames = animation.frames.with_noun("frame", "frames")
  if unsettled == 0 { return finish(:settled, "settled {frames}") }
  finish(:unsettled, "not settled: {unsettled} of {frames}")
}

fn write_frame(
  folder: Path,
  frame: Int,
  scene: Scene,
  outcome: Outcome,
  pops: Pops,
  palette: Palette,
) {
  write("{folder}/{drawing_name(frame)}", Drawing.of(scene, outcome).svg(scene, palette))
  write("{folder}/{report_name(frame)}", Report.of(scene, outcome).json())
  write(none, pops.line(frame, scene, outcome))
  if not outcome.verdict.is_settled() {
    Log.line("foam: frame {frame}: {system.unquoted_line(summary(scene, outcome))}")
  }
}

// There may be 20,000 results, so they're looked up by identity instead of compared in pairs.
fn refuse_overwriting_in(folder: Path, frames: Int, options: Options) {
  var owners = Map<(Int, Int), Text>()
  scene = options.scene.path() else if_redirected("/dev/stdin")
  if scene is some(file) { reserve(edit owners, file, "the scene") }
  if if_redirected("/dev/stdout") is some(file) { reserve(edit owners, file, "standard output") }
  for frame in 1..=frames {
    for name in [drawing_name(frame), report_name(frame)] {
      reserve(edit owners, "{folder}/{name}", name)
    }
  }
}

// Refuses if the file already has an owner.
fn reserve(edit owners: Map<(Int, Int), Text>, file: Path, owner: Str) {
  (found, is_dangling) = {
    target = io.stat(file)
    (target, target is none and file_details.metadata(file, follow: false) is not none)
  } catch e {
    // What's out of reach can't be overwritten, and the shot will stop when it gets there.
    if e.reason is :denied { return }
    fail Stop { exit: :lost_output, message: "{e}" }
  }

  if is_dangling {
    fail Stop {
      exit: :bad_input,
      message: "{owner} is a link to a file that isn't there yet, so it could overwrite another result",
    }
  }

  some(stat) = found else return
  if owners.get((stat.device, stat.inode)) is some(earlier) {
    fail Stop { exit: :bad_input, message: "{owner} would overwrite {earlier}" }
  }

  owners[(stat.device, stat.inode)] = owner
}
