// foam SCENE [--out FILE] [--report FILE] [--attempts N]
// foam SCENE --shot FOLDER [--attempts N]
//
// Reads a scene, settles its foam and writes the drawing, or does so for every frame of a shot.
// Those two jobs are `draw_still` and `play_shot`, and this file has what they share.
part overwriting, shot, still

import cli
import file_details
import io
import json
import system
import ./drawing { Drawing, Palette, depicts }
import ./following { has_bubbles_of }
import ./looping { Gap, are_comparable }
import ./mistake { Mistake }
import ./outcome { Outcome, is_honest }
import ./pops { Pops, are_pops }
import ./report { Report, describes }
import ./scene { Scene, is_frame_of }
import ./scene_file
import ./settle

const flaws_to_list = 5

// Only the scene that was read is settled, and only once.
claim before settle.settle(given, _) {
  settle.settle never called and last scene_file.parse returned parsed and identical(given, parsed)
}

// Only a shot takes that foam further. So a still draws and reports the one that gives its exit
// code.
claim before following.follow(_, _) {
  last cli.read<Options> returned given and given.shot is not none
}

// Only the latest outcome is drawn and reported, which is the first again once a loop has closed.
spec fn has_moved_on() -> Bool {
  following.follow called and looping.end_loop never returned :closed(_)
}

claim before Drawing.svg(picture, drawn, _) {
  if has_moved_on() {
    last following.follow(given, _) returned outcome
      and identical(drawn, given)
      and depicts(picture, given, outcome)
  } else {
    last settle.settle(given, _) returned some(outcome)
      and identical(drawn, given)
      and depicts(picture, given, outcome)
  }
}

claim before Report.json(numbers) {
  if has_moved_on() {
    last following.follow(given, _) returned outcome and describes(numbers, given, outcome)
  } else {
    last settle.settle(given, _) returned some(outcome) and describes(numbers, given, outcome)
  }
}

// Nothing else is written.
claim before write(_, text) {
  (last Drawing.svg returned svg and text == svg)
    or (last Report.json returned numbers and text == numbers)
    or (last Pops.line returned line and text == line)
}

claim never uses files except [files.read, write, io.make_folders]
claim never uses Stdout except [write, cli.read, cli.report]

// Relaxes a sheet of soap bubbles to least wall length, and draws it as SVG.
data Options {
  scene: cli.FileOrDash,  // the outline and the bubbles, as JSON, or - for standard input
  out: cli.File?,         // save the drawing here, instead of printing it
  report: cli.File?,      // also save the bubbles and walls here, as JSON
  shot: cli.File?,        // play all the scene's frames, and save each one in this folder
  // start at most N times, if the foam doesn't settle
  attempts: Attempts = settle.default_attempts,
} where shot is none or (out is none and report is none), "--shot can't go with --out or --report"

type Attempts = Int where it >= 1

Options is cli.Cli {
  scene as "SCENE", out as "-o --out FILE", report as "--report FILE", shot as "--shot FOLDER"
}

table Exit    | code: u8 {
  settled     | 0
  unsettled   | 1
  bad_input   | 2
  lost_output | 3
}

data Stop { exit: Exit, message: Text }

fn lost_output(error: io.Error) -> Stop { Stop { exit: :lost_output, message: "{error}" } }

fn read_scene(options: Options) -> Scene {
  scene_file.parse(io.reader_or_stdin(options.scene.path()).read_all()) catch e {
    message = match e {
      Mistake(mistake) => mistake.message()
      json.Error(reason) => "{reason}"
      io.Error(reason) => "{reason}"
    }

    fail Stop { exit: :bad_input, message }
  }
}

fn write(file: Path?, text: Str) {
  claim if succeeds { io.save_or_print(out: file) returned _ }

  io.save_or_print(file, add => add(text)) catch e { fail lost_output(e) }
}

fn settle_afresh(scene: Scene, options: Options) -> Outcome {
  settle.settle(scene, options.attempts) else fail Stop {
    exit: :unsettled,
    message: "found no way to divide the outline among these bubbles, so nothing was written",
  }
}

fn summary(scene: Scene, outcome: Outcome) -> Text {
  claim result.starts_with("settled") == outcome.verdict.is_settled()

  if outcome.verdict.is_settled() {
    return "settled {scene.bubbles.size.with_noun("bubble", "bubbles")} after {outcome.swaps.with_noun("swap", "swaps")}"
  }

  flaws = outcome.verdict.flaws
  var reasons = flaws.first_items(flaws_to_list).map(flaw => flaw.message(scene))
  if flaws.size > flaws_to_list { reasons.push("and {flaws.size - flaws_to_list} more") }
  "not settled: {reasons.join("; ")}"
}

fn finish(exit: Exit, message: Str) -> u8 {
  io.report(exit.code, "foam: {system.unquoted_line(message)}")
}

fn main() -> u8 {
  // Once the command line is accepted, the exit code is 0 only for a foam that was judged settled.
  claim result != 0
    or cli.read<Options> failed _
    or (last settle.settle(given, _) returned some(outcome)
      and outcome.verdict.is_settled()
      and is_honest(given, outcome))

  // With --shot, that takes the whole shot.
  claim result != 0
    or cli.read<Options> failed _
    or (last cli.read<Options> returned given
      and (given.shot is none
        or (given.shot is some(place) and play_shot(given, place.path()) returned 0)))

  claim every draw_still returned code { result == code }
  claim every play_shot returned code { result == code }
  claim if draw_still failed _ or play_shot failed _ { result != 0 }

  options = cli.read<Options>("foam") catch e { return cli.report(e) }
  (if options.shot is some(folder) {
    play_shot(options, folder.path())
  } else {
    draw_still(options)
  }) catch stop {
    finish(stop.exit, stop.message)
  }
}
