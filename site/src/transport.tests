import test_tabs { css, wait }
import ./helpers { clock, open_page, run_until, so_far }

with test_tabs

test "the clock waits for her to take hold, and a sleeper is listed with their time" {
  tab = open_page()
  wait(5s)
  expect tab.texts(css("#clock")) == ["0.0 s"]
  tab.click("Sway at Edith’s rhythm")
  run_until(tab, 25.0)
  expect so_far(tab) == "So far: Edith (19.8 s)."
}

test "only taking hold starts the clock, and letting go doesn't stop it" {
  tab = open_page()
  tab.type("Aim for", "Ada")
  tab.type("Ada’s chain", "30")
  tab.type("Tightness", "2")
  tab.press_in(css("#stage"), "space")
  wait(2s)
  expect clock(tab) == 0.0
  tab.press("left")
  tab.press("space")
  wait(2s)
  expect clock(tab).is_near(2.0, 0.15)
}

test "each fresh start puts the clock back, and only an experiment sets it going" {
  (button, later) = each(("Wake everyone", 0.0), ("Start over", 0.0), ("Back and forth", 2.0))
  tab = open_page()
  tab.click("Sway at Edith’s rhythm")
  run_until(tab, 3.0)
  tab.click(button)
  expect clock(tab) == 0.0
  wait(2s)
  expect clock(tab).is_near(later, 0.15)
}
