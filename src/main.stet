// foam SCENE [--out FILE] [--report FILE] [--attempts N]
//
// Reads a scene, settles its foam and writes the drawing.
import cli
import io
import json
import system
import ./drawing { Drawing }
import ./report { Report }
import ./scene { Mistake, Scene }
import ./settle { Outcome }

const flaws_to_list = 5

// Relaxes a sheet of soap bubbles to least wall length, and draws it as SVG.
data Options {
  scene: cli.FileOrDash,  // the outline and the bubbles, as JSON, or - for standard input
  out: cli.File?,         // save the drawing here, instead of printing it
  report: cli.File?,      // also save the bubbles and walls here, as JSON
  // start at most N times, if the foam doesn't settle
  attempts: Attempts = settle.default_attempts,
}

type Attempts = Int where it >= 1

Options is cli.Cli {
  scene as "SCENE", out as "-o --out FILE", report as "--report FILE"
}

table Exit    | code: u8 {
  settled     | 0
  unsettled   | 1
  bad_input   | 2
  lost_output | 3
}

data Stop { exit: Exit, message: Text }

fn read_scene(options: Options) -> Scene {
  scene.parse(io.reader_or_stdin(options.scene.path()).read_all()) catch e {
    message = match e {
      Mistake(mistake) => mistake.message()
      json.Error(reason) => "{reason}"
      io.Error(reason) => "{reason}"
    }

    fail Stop { exit: :bad_input, message }
  }
}

fn refuse_if_same(first: Path?, second: Path?, message: Str) {
  (some(one), some(other)) = (first, second) else return
  is_same = io.is_same_file(one, other) catch e { fail Stop { exit: :lost_output, message: "{e}" } }
  if is_same { fail Stop { exit: :bad_input, message } }
}

fn write(file: Path?, text: Str) {
  io.save_or_print(file, add => add(text)) catch e {
    fail Stop { exit: :lost_output, message: "{e}" }
  }
}

fn summary(scene: Scene, outcome: Outcome) -> Text {
  if outcome.verdict.is_settled() {
    return "settled {scene.bubbles.size.with_noun("bubble", "bubbles")} after {outcome.swaps.with_noun("swap", "swaps")}"
  }

  flaws = outcome.verdict.flaws
  var reasons = flaws.first_items(flaws_to_list).map(flaw => flaw.message(scene))
  if flaws.size > flaws_to_list { reasons.push("and {flaws.size - flaws_to_list} more") }
  "not settled: {reasons.join("; ")}"
}

fn run(options: Options) -> u8 {
  scene = read_scene(options)
  refuse_if_same(options.scene.path(), options.out?.path(), "the drawing would overwrite the scene")
  refuse_if_same(
    options.scene.path(),
    options.report?.path(),
    "the report would overwrite the scene",
  )
  outcome = settle.settle(scene, options.attempts) else fail Stop {
    exit: :unsettled,
    message: "found no way to divide the outline among these bubbles, so nothing was written",
  }

  write(options.out?.path(), Drawing.of(scene, outcome).svg(scene))
  if options.report is some(file) {
    // Two names can only be compared once the file exists.
    refuse_if_same(options.out?.path(), file.path(), "the report would overwrite the drawing")
    write(file.path(), Report.of(scene, outcome).json())
  }

  finish(if outcome.verdict.is_settled() { :settled } else { :unsettled }, summary(scene, outcome))
}

fn finish(exit: Exit, message: Str) -> u8 {
  io.report(exit.code, "foam: {system.unquoted_line(message)}")
}

fn main() -> u8 {
  options = cli.read<Options>("foam") catch e { return cli.report(e) }
  run(options) catch stop { finish(stop.exit, stop.message) }
}
