import ./pictures/subjects
import ./tests/helpers/small_plate { roll_on_ink, upright }

// A picture of two lines, of which the left one is stopped out after the first dip.
fn two_lines() -> Picture {
  Picture {
    lines: [upright(:needle, 10.5), upright(:needle, 50.5)],
    first_stopping: [upright(:brush, 10)],
    second_stopping: [],
    detail: Vec2.zero(),
  }
}

fn finish(take etcher: Etcher, edit shop: Workshop) {
  while etcher.is_busy() {
    etcher.step(edit shop)
    shop.step()
  }
}

test "a demonstration dips three times, and prints the line that wasn't stopped out darker" {
  var shop = Workshop(60, 12)
  finish(Etcher.demonstrating(two_lines(), 0), edit shop)
  expect shop.dips == [90, 180, 300] and shop.stage == :printing
  (stopped, open) = (shop.prints[0].ink.at(49, 5), shop.prints[0].ink.at(9, 5))
  expect 1_000 < stopped < 2_500 and open > 5_000
}

test "the etcher's wiping leaves no more than a light tone anywhere" {
  set_time_limit(2m)
  var shop = Workshop(720, 540)
  roll_on_ink(edit shop)
  finish(Etcher.wiping(), edit shop)
  expect shop.inks.cells.items().all(ink => ink.amount < 500)
}

test "the person's print is still on the bench after the etcher has printed six times" {
  var shop = Workshop(60, 12)
  roll_on_ink(edit shop)
  shop.enter(:printing)
  for _ in 0..6 {
    shop.take_new_plate()
    finish(Etcher.demonstrating(two_lines(), 0), edit shop)
  }

  // Only the person left a plate unwiped.
  expect shop.prints.count(print => print.ink.at(30, 5) == 5_000) == 1
}

test "an aquatint comes after the lines, has whites and three tones, and is explained" {
  set_time_limit(2m)
  painting = Painting {
    seed: 1,
    whites: [upright(:brush, 0), upright(:brush, 18)],
    pales: [upright(:brush, 72), upright(:brush, 54)],
    middles: [upright(:brush, 108)],
  }

  var etcher = Etcher.demonstrating(Picture { ..two_lines(), aquatint: painting }, 0)
  var shop = Workshop(162, 12), captions = Set<Text>()
  while etcher.is_busy() {
    etcher.step(edit shop)
    shop.step()
    if shop.plate.laid.ground == :fine_rosin and shop.stage.is_covered {
      captions.add(etcher.caption)
    }
  }

  expect shop.dips == [90, 180, 300, 30, 90, 180] and shop.stage == :printing
  expect captions.size >= 7 and captions.any(it => it.contains("aquatint"))

  print = shop.prints[0].ink
  inks = [18, 66, 100, 140].map(
    left => List.filled_by(192, k => Int(print.at(161 - left - k % 16, k / 16))).sum() / 192
  )
  expect inks[0] < 150 and inks[1] > 250 and inks[2] > inks[1] * 2 and inks[3] > inks[2] * 2
  expect print.at(151, 5) > 1_000
}

test "the etcher never picks up the burnisher, whatever the picture" {
  for etcher in [Etcher.wiping(), Etcher.demonstrating(subjects.draw(each(0..3)), 0)] {
    for cue in etcher.cues {
      if cue is :work(made) { expect made.all(stroke => stroke.tool != :burnisher) }
    }
  }
}
