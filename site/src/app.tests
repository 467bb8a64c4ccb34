// Most of the page's tests are in page/, by subject.
import test_tabs { open_tab, wait }
import ./page/driver { open_board, rows_of, sweep }

with test_tabs

// The page's world has a fixed seed, so a twin of it says what the page should show.
pub fn twin_world() -> World { World(seed) }

test "a browser with no GPU gets an apology" {
  tab = open_tab("/")
  expect tab.is_visible("We regret that this board needs WebGPU.")
}

test "sound is off until it's asked for, and plays through a departure" {
  set_time_limit(5m)
  tab = open_board()
  expect tab.attribute("Sound", "aria-pressed") == "false"
  tab.click("Sound")
  expect tab.attribute("Sound", "aria-pressed") == "true"
  sweep(tab, 2)
  wait(300ms)
  expect rows_of(tab)[2].ends_with("departing")
  tab.click("Sound")
  expect tab.attribute("Sound", "aria-pressed") == "false"
}

test "R is the same with Shift or Caps Lock, and is left to the browser with Ctrl or Command" {
  (key, shift, ctrl, meta) =
    (each("r", "R"), each(false, true), each(false, true), each(false, true))
  var listener = shortcuts.Listener()
  order = listener.press(KeyEvent { key, shift, ctrl, meta }, commands)
  expect order == (if ctrl or meta { none } else { some(Order.retry) })
}
