import test_tabs { css, wait }
import ./helpers { open_page, sway }

with test_tabs

test "a volunteer's lamps light one by one, and they sleep at the tenth" {
  tab = open_page()
  tab.focus(css("#stage"))
  var counts: List<Int> = [0]

  // Each swing takes 0.8 seconds, which is Ada's 75 a minute.
  for step in 0..100 {
    if step % 4 == 0 {
      tab.press(if step % 8 == 0 { "left" } else { "right" })
    }

    wait(200ms)
    lit = tab.count(css("#plate-ada .lit"))
    expect tab.count(css("#sitter-ada.asleep")) == if lit == 10 { 1 } else { 0 }
    if 0 < lit < 10 { expect tab.texts(css("#sitter-ada .streak")) == ["{lit}"] }
    if counts.last() != lit { counts.push(lit) }
  }

  expect counts == [0, 1, 2, 3, 4, 5, 6, 7, 8, 9, 10]
}

test "a rhythm that suits no chain lights no lamps" {
  tab = open_page()
  sway(tab, 200, 20)
  expect tab.count(css(".lamp")) == 120 and tab.count(css(".lit")) == 0
}
