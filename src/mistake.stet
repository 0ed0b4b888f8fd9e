// Why a scene is refused, in the words that the artist sees.
import json

pub type Mistake =
  | bad_outline
  | no_bubbles
  | repeated_name(Text)
  | center_outside(Text)
  | area_out_of_range(Text)
  | areas_differ(total: F64, room: F64)
  | no_area(Text)
  | loop_without_frames
  | bad_key(bubble: Text, KeyMistake)
  | in_frame(Int, Mistake)

pub table KeyMistake | message: Str {
  no_frames          | `has keys, but the scene has no "frames"`
  out_of_range       | "has a key whose frame isn't a whole number from 2 to the scene's last"
  out_of_order       | "has keys whose frames don't rise"
  empty              | "has a key that gives neither an area nor a center"
  unpinned           | "has a key that gives a center, but isn't pinned"
  ends_loop          | "has a key at the last frame, which in a loop is frame 1 again"
}

pub fn Mistake.message(self) -> Text {
  match self {
    :bad_outline => "the outline must enclose a finite area, and never cross or touch itself"
    :no_bubbles => "there must be at least one bubble"
    :repeated_name(name) => "two bubbles are named {json.quote(name)}"
    :center_outside(name) => "the center of {json.quote(name)} isn't inside the outline"
    :area_out_of_range(name) => "the area of {json.quote(name)} can't be scaled to fit"
    :areas_differ(total, room) => "the areas add up to {total}, but the outline holds {room}. "
      + `To scale them, add "fit_areas": true`
    :no_area(name) => "the area of {json.quote(name)} must be more than 0"
    :loop_without_frames => `the scene gives "loop", but has no "frames"`
    :bad_key(name, mistake) => "{json.quote(name)} {mistake.message}"
    :in_frame(frame, mistake) => "frame {frame}: {mistake.message()}"
  }
}
