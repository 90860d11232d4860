// That a stroke is made with the tool that the person sees, and only by their own movement.
import test_tabs { BrowserTab, css, wait }
import ./studio {
  color, dip, drag, hover, is_copper, is_dark, look, press, pull, stroke_by_keys, tone, wipe_clean,
  with_blank_plate,
}

with test_tabs

fn shown_tool(tab: BrowserTab) -> Text { tab.texts(css(".tools [aria-pressed=true]")).join("") }

fn with_gray_plate() -> BrowserTab {
  tab = with_blank_plate()
  press(tab, "Fine rosin")
  dip(tab, 10)
  tab
}

test "drags that take over from the etcher's rag don't burnish" {
  set_time_limit(48m)
  tab = with_gray_plate()
  for label in ["Wipe", "Burnisher", "Wipe it for me"] { press(tab, label) }
  wait(2s)
  hover(tab, 200.0, 270.0)
  expect shown_tool(tab) == "Rag"
  for _ in 0..3 { drag(tab, [(200.0, 270.0), (520.0, 270.0)]) }

  press(tab, "Draw")
  wipe_clean(tab)
  print = pull(tab)
  expect (tone(print, 260, 266, 200, 8) - tone(print, 260, 236, 200, 8)).abs() < 4.0
}
