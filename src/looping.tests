import ./samples { rectangle, scene_of, with_areas }
import ./solving { outcome_of }

// Bubbles of these areas in a row, along a strip that's 1 high.
fn in_a_row(areas: [F64]) -> Outcome {
  centers = List.filled_by(areas.size, i => (areas[..i].sum() + areas[i] / 2.0, 0.5))
  scene = with_areas(scene_of(rectangle(areas.sum(), 1.0), centers), areas)
  outcome_of(scene)
}

test "a loop closes only from a foam that's joined as it began and in place, and counts its swaps" {
  // The first bubble is 2 wide, and its center moves by half of what it gains.
  opening = Outcome { ..in_a_row([4.0, 9.0, 9.0]), swaps: 7 }
  alike = Outcome { ..in_a_row([4.399, 8.601, 9.0]), swaps: 2 }
  adrift = Outcome { ..in_a_row([4.401, 8.599, 9.0]), swaps: 4 }
  shuffled = scene_of(rectangle(22.0, 1.0), [(11.0, 0.5), (4.0, 0.5), (18.0, 0.5)])
  unlike = Outcome { ..outcome_of(shuffled), swaps: 3 }

  away = each(unlike, adrift)
  for (earlier, reached, swaps) in [(away, alike, 2), (alike, alike, 2), (alike, away, 0)] {
    :closed(last) = end_loop(opening, earlier, reached) else panic("it closes")
    expect last.layout.cells == opening.layout.cells and last.swaps == swaps
  }

  expect end_loop(opening, away, unlike) is :open(:joined_another_way)
  expect end_loop(opening, away, adrift) is :open(:out_of_place(0, _))
}

test "the farthest stray is measured in widths, and a tie goes to the earlier bubble" {
  // The first two bubbles both move by 0.5.
  (areas, farthest) = each(([9.0, 4.0, 4.0], 1), ([4.0, 9.0, 4.0], 0), ([4.0, 4.0 - 1e-7, 4.0], 0))
  reached = in_a_row([areas[0] + 1.0, areas[1] - 1.0, areas[2]])
  :open(:out_of_place(bubble, widths)) =
    end_loop(in_a_row(areas), reached, reached) else panic("they're joined alike")
  expect bubble == farthest and widths.is_near(0.25, 1e-6)
}
