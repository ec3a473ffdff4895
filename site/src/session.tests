import test_tabs { BrowserTab, css, wait }
import ./helpers { at_work, chest, fingers, legs, open_page, point, readings, sea }

with test_tabs

// Goes from her chest to her legs, in steps that are calm even at five frames a second.
fn lead_calmly(tab: BrowserTab, move_to: fn((F64, F64))) {
  for step in 0..=10 {
    part = F64(step) / 10.0
    move_to((chest.0 + (legs.0 - chest.0) * part, chest.1 + (legs.1 - chest.1) * part))
    wait(200ms)
    expect readings(tab)[3] == "56"
  }
}

test "a press that begins as she ducks under cups a handful" {
  set_time_limit(120s)
  tab = open_page()
  tab.click("Breathe in")
  wait(4400ms)
  point(tab, chest)
  tab.pointer_down()
  wait(2s)
  lead_calmly(tab, spot => point(tab, spot))
  tab.pointer_up()
  wait(1s)
  expect at_work(tab) == ["Legs 40"]
}
