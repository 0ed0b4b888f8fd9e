// Plays a scene's frames as one foam, and saves each in a folder.
part of main

fn drawing_name(frame: Int) -> Text { "{frame.zero_pad(4)}.svg" }
fn report_name(frame: Int) -> Text { "{frame.zero_pad(4)}.json" }

fn play(options: Options, folder: Path) -> u8 {
  first = read_scene(options)
  animation = first.animation
    else fail Stop { exit: :bad_input, message: `--shot needs a scene that gives "frames"` }

  var outcome = settle_afresh(first, options)
  palette = Palette.of(first, outcome)
  io.make_folders(folder) catch e { fail Stop { exit: :lost_output, message: "{e}" } }
  write_frame(folder, 1, first, outcome, Pops {}, palette)

  var unsettled = Int(not outcome.verdict.is_settled())
  for frame in 2..=animation.frames {
    scene = first.at_frame(animation, frame) catch _ { panic("parsing checked every frame") }
    next = settle.follow(scene, outcome)
    write_frame(folder, frame, scene, next, Pops.between(outcome.layout, next.layout), palette)
    unsettled += Int(not next.verdict.is_settled())
    outcome = next
  }

  frames = animation.frames.with_noun("frame", "frames")
  if unsettled == 0 { return finish(:settled, "settled {frames}") }
  finish(:unsettled, "not settled: {unsettled} of {frames}")
}

fn write_frame(
  folder: Path,
  frame: Int,
  scene: Scene,
  outcome: Outcome,
  pops: Pops,
  palette: Palette,
) {
  write("{folder}/{drawing_name(frame)}", Drawing.of(scene, outcome).svg(scene, palette))
  write("{folder}/{report_name(frame)}", Report.of(scene, outcome).json())
  write(none, pops.line(frame, scene, outcome))
  if not outcome.verdict.is_settled() {
    Log.line("foam: frame {frame}: {system.unquoted_line(summary(scene, outcome))}")
  }
}
