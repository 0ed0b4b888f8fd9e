// Settles a scene once, and writes its drawing and its report. This is the job without --shot.
part of main

fn draw_still(options: Options) -> u8 {
  // It gets to the end only once the drawing is written, and then the verdict picks the exit code.
  claim if succeeds {
    (last Drawing.svg returned svg and write(options.out?.path(), svg) returned _)
      and last settle.settle(given, _) returned some(outcome)
      and is_honest(given, outcome)
      and result == if outcome.verdict.is_settled() { 0 } else { 1 }
  }

  // The report is written if it's asked for, and neither result is written anywhere else.
  claim if succeeds and options.report is some(file) {
    last Report.json returned numbers and write(file.path(), numbers) returned _
  }

  claim write.calls.size <= if options.report is none { 1 } else { 2 }
  claim before write(_, _) { refuse_still_overwriting(options) returned _ }

  claim if fails stop { stop.exit.code != 0 }
  claim before finish(_, message) {
    last settle.settle returned some(outcome)
      and message.starts_with("settled") == outcome.verdict.is_settled()
  }

  scene = read_scene(options)
  refuse_still_overwriting(options)
  outcome = settle_afresh(scene, options)
  write(options.out?.path(), Drawing.of(scene, outcome).svg(scene, Palette.of(scene, outcome)))
  if options.report is some(file) {
    refuse_still_overwriting(options)  // A new drawing can only be compared now that it exists.
    write(file.path(), Report.of(scene, outcome).json())
  }

  finish(if outcome.verdict.is_settled() { :settled } else { :unsettled }, summary(scene, outcome))
}
