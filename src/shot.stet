// Plays a scene's frames as one foam, and saves each in a folder. This is the job with --shot.
part of main

fn drawing_name(frame: Int) -> Text { "{frame.zero_pad(4)}.svg" }
fn report_name(frame: Int) -> Text { "{frame.zero_pad(4)}.json" }
fn result_path(folder: Path, name: Str) -> Path { "{folder}/{name}" }

fn play_shot(options: Options, folder: Path) -> u8 {
  // It gets to the end only once every frame is written, and gives 0 only if they all settled
  // and no loop was left open.
  claim if succeeds {
    last scene_file.parse returned parsed
      and parsed.animation is some(animation)
      and write_frame.calls.size == animation.frames
      and write_frame never failed _
      and result <= 1
      and (result == 0)
        == (looping.end_loop never returned :open(_)
          and every write_frame(outcome: written) returned _ { written.verdict.is_settled() })
  }

  // A loop that gives 0 saves the very same text as its first drawing and as its last.
  claim if succeeds and result == 0 {
    last scene_file.parse returned parsed
      and parsed.animation is some(animation)
      and (not animation.is_loop
        or (last Drawing.svg returned svg
          and write(result_path(folder, drawing_name(1)), svg) returned _
          and write(result_path(folder, drawing_name(animation.frames)), svg) returned _))
  }

  claim if succeeds and result == 0 {
    last settle.settle(given, _) returned some(outcome)
      and outcome.verdict.is_settled()
      and is_honest(given, outcome)
  }

  claim if fails stop { stop.exit.code != 0 }

  // It's one foam. Each frame goes on from the one that was just written, toward its own scene.
  claim settle.settle.calls.size <= 1
  claim before write_frame(frame: frame) { following.follow.calls.size == frame - 1 }
  claim before following.follow(asked, earlier) {
    last write_frame(outcome: written) returned _
      and identical(earlier, written)
      and last scene_file.parse returned parsed
      and parsed.animation is some(animation)
      and is_frame_of(parsed, animation, write_frame.calls.size + 1, asked)
  }

  // Only a loop's last frame goes back to the first, and only from where the foam has got to.
  claim before looping.end_loop(start, earlier, reached) {
    last scene_file.parse returned parsed
      and parsed.animation is some(animation)
      and animation.is_loop
      and write_frame.calls.size + 1 == animation.frames
      and (last settle.settle returned some(settled) and identical(start, settled))
      and last following.follow(_, from) returned followed
      and identical((earlier, reached), (from, followed))
  }

  // Frames are written in order, each with its changes from the one before, in one palette.
  claim before write_frame(place, frame, _, outcome, pops, palette) {
    identical(place, folder)
      and frame == write_frame.calls.size + 1
      and if frame == 1 {
        pops.parted.is_empty() and pops.met.is_empty()
      } else {
        last write_frame(outcome: written, palette: colors) returned _
          and are_pops(pops, written.layout, outcome.layout)
          and identical(palette, colors)
      }
  }

  // Nothing is made or written until that's known to overwrite nothing, and there's a foam.
  claim before io.make_folders(_, _) {
    last scene_file.parse returned parsed
      and parsed.animation is some(animation)
      and refuse_shot_overwriting(folder, animation.frames, options) returned _
      and last settle.settle returned some(_)
  }

  claim before write(_, _) { io.make_folders returned _ }

  first = read_scene(options)
  animation = first.animation
    else fail Stop { exit: :bad_input, message: `--shot needs a scene that gives "frames"` }

  refuse_shot_overwriting(folder, animation.frames, options)
  opening = settle_afresh(first, options)
  palette = Palette.of(first, opening)
  io.make_folders(folder) catch e { fail lost_output(e) }
  write_frame(folder, 1, first, opening, Pops {}, palette)

  var outcome = opening, unsettled = Int(not opening.verdict.is_settled())
  var gap: Gap? = none
  for frame in 2..animation.frames + 1 {
    // These say how far the shot has got, which keeps the proof quick.
    invariant write_frame.calls.size == frame - 1 and unsettled >= 0
    invariant (unsettled == 0)
      == every write_frame(outcome: written) returned _ { written.verdict.is_settled() }
    invariant has_bubbles_of(first, outcome) and are_comparable(outcome, opening)
    invariant (gap is not none) == (looping.end_loop returned :open(_))
    invariant frame > animation.frames or looping.end_loop never called

    // A closed loop's last frame is drawn from the same values as its first.
    invariant if animation.is_loop and frame > animation.frames and gap is none {
      last Drawing.svg returned svg
        and svg == Drawing.of(first, opening).svg(first, palette)
        and write(result_path(folder, drawing_name(animation.frames)), svg) returned _
    }

    invariant last write_frame(outcome: written, palette: colors) returned _
      and identical(written, outcome)
      and identical(colors, palette)

    var scene = first.at_frame(animation, frame) catch _ { panic("parsing checked every frame") }
    var next = following.follow(scene, outcome)
    if animation.is_loop and frame == animation.frames {
      match looping.end_loop(opening, outcome, next) {
        :closed(again) => (scene, next) = (first, again)
        :open(found) => gap = found
      }
    }

    write_frame(folder, frame, scene, next, Pops.between(outcome.layout, next.layout), palette)
    unsettled += Int(not next.verdict.is_settled())
    outcome = next
  }

  finish_shot(first, animation.frames, unsettled, gap)
}

// There's a gap only if a loop was left open.
fn finish_shot(scene: Scene, frames: Int, unsettled: Int, gap: Gap?) -> u8 {
  claim result == if unsettled == 0 and gap is none { 0 } else { 1 }

  all = frames.with_noun("frame", "frames")
  if unsettled == 0 and gap is none { return finish(:settled, "settled {all}") }

  var problems = List<Text>()
  if unsettled > 0 { problems.push("not settled: {unsettled} of {all}") }
  if gap is some(found) {
    problems.push("the loop doesn't close, since {found.message(scene, frames)}")
  }

  finish(:unsettled, problems.join("; "))
}

fn write_frame(
  folder: Path,
  frame: Int,
  scene: Scene,
  outcome: Outcome,
  pops: Pops,
  palette: Palette,
) {
  proved require is_honest(scene, outcome)
  claim if succeeds {
    (last Drawing.svg(palette: colors) returned svg
        and identical(colors, palette)
        and svg == Drawing.of(scene, outcome).svg(scene, palette)
        and write(result_path(folder, drawing_name(frame)), svg) returned _)
      and (last Report.json returned numbers
        and write(result_path(folder, report_name(frame)), numbers) returned _)
      and last Pops.line(listed, number, named, judged) returned line
      and identical((listed, number, named, judged), (pops, frame, scene, outcome))
      and write(none, line) returned _
  }

  claim write.calls.size <= 3

  write(result_path(folder, drawing_name(frame)), Drawing.of(scene, outcome).svg(scene, palette))
  write(result_path(folder, report_name(frame)), Report.of(scene, outcome).json())
  write(none, pops.line(frame, scene, outcome))
  if not outcome.verdict.is_settled() {
    Log.line("foam: frame {frame}: {system.unquoted_line(summary(scene, outcome))}")
  }
}
