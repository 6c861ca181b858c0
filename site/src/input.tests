import test_tabs { BrowserTab, css, wait }
import ./page_helpers { counts, ends_up_tilted, open_page, open_settled, press_scene }
import ./picture_helpers { count_near, is_spray, open_drawn, pass_time }
import ./report { Advice }

with test_tabs

test "the prospector pans until the player touches the pan, and can be asked back" {
  set_time_limit(600s)
  tab = open_page()
  wait(10s)
  expect counts(tab).in_heap > 100 and tab.count(css(".fingertip")) == 1
  press_scene(tab, 0, 0)
  tab.pointer_up()
  wait(2s)
  before = counts(tab)
  wait(8s)
  expect counts(tab) == before and tab.count(css(".fingertip")) == 0
  tab.click("Just watch")
  wait(200ms)
  expect tab.count(css(".fingertip")) == 1
}

// ## Keys

test "the water spills on the side of the arrow that's held, and no other" {
  set_time_limit(600s)
  tab = open_drawn()
  pass_time(tab, 2s)
  arrows = [("left", -1.05, 0.0), ("up", 0.0, -1.05), ("right", 1.05, 0.0), ("down", 0.0, 1.05)]
  for (held, _, _) in arrows {
    tab.key_down(held)
    pass_time(tab, 1500ms)
    spilling = arrows.filter(((_, x, y)) => count_near(tab, x, y, is_spray) >= 10)
    expect spilling.map(arrow => arrow.0) == [held]
    tab.key_up(held)
    tab.set_gpu_drawing(false)
    wait(1s)
  }
}

test "a key takes the pan, and holds it until it's let go or the window loses the focus" {
  set_time_limit(600s)
  tab = open_settled()
  tab.press("a")
  for modifier in ["ctrl", "alt", "meta"] { tab.press("{modifier}+s") }
  expect tab.is_visible("Take the pan")

  tab.key_down("left")
  expect tab.is_visible("Just watch") and ends_up_tilted(tab)
  tab.key_repeat("left")
  tab.press("s")
  expect ends_up_tilted(tab)
  tab.key_up("left")
  expect not ends_up_tilted(tab)

  tab.key_down("left")
  expect ends_up_tilted(tab)
  tab.hide()
  tab.show()
  expect not ends_up_tilted(tab)
}

// On a Mac, a key that's let go while Command is down is never reported.
test "Command lets go of a held key" {
  set_time_limit(600s)
  tab = open_settled()
  tab.key_down("left")
  expect ends_up_tilted(tab)
  tab.key_down("meta")
  tab.key_up("meta")
  expect not ends_up_tilted(tab)
}

// ## Fingers

// These go by pixels. The pan's middle is at (204, 131.5), and its radius is 100.

test "of two fingers, the later one moves the pan, and an interrupted touch lets go" {
  set_time_limit(600s)
  tab = open_settled()
  tab.finger_down(css("canvas"), 204, 100, finger: 1)
  tab.finger_down(css("canvas"), 204, 160, finger: 2)
  tab.finger_move(css("canvas"), 334, 100, finger: 1)
  expect not ends_up_tilted(tab)
  tab.finger_move(css("canvas"), 334, 160, finger: 2)
  expect ends_up_tilted(tab)
  tab.finger_up(finger: 1)
  expect ends_up_tilted(tab)
  tab.finger_up(finger: 2)
  expect not ends_up_tilted(tab)

  // An incoming call lets go too.
  tab.finger_down(css("canvas"), 334, 160)
  expect ends_up_tilted(tab)
  tab.cancel_touch()
  expect not ends_up_tilted(tab)
}

// Which sides of the pan the water is spilling from, once the pan has followed the hands.
fn spilling_sides(tab: BrowserTab) -> List<Text> {
  pass_time(tab, 1s)
  sides =
    [("left", -1.05), ("right", 1.05)].filter(((_, x)) => count_near(tab, x, 0, is_spray) >= 10)
  tab.set_gpu_drawing(false)
  sides.map(side => side.0)
}

test "a pour goes on after a stray finger has come and gone" {
  set_time_limit(600s)
  tab = open_settled()
  tab.finger_down(css("canvas"), 334, 131.5, finger: 1)
  expect ends_up_tilted(tab)
  tab.finger_down(css("canvas"), 204, 131.5, finger: 2)
  expect not ends_up_tilted(tab)
  tab.finger_up(finger: 2)
  expect spilling_sides(tab) == ["right"]
  tab.finger_up(finger: 1)
  expect not ends_up_tilted(tab)
}

test "of three fingers, the first takes over last, from where it is by then" {
  set_time_limit(600s)
  tab = open_settled()
  for finger in 1..=3 {
    tab.finger_down(css("canvas"), 184 + F64(finger) * 10, 131.5, finger: finger)
  }

  tab.finger_move(css("canvas"), 74, 131.5, finger: 1)
  expect not ends_up_tilted(tab)
  tab.finger_up(finger: 2)
  expect not ends_up_tilted(tab)
  tab.finger_up(finger: 3)
  expect spilling_sides(tab) == ["left"]
}

test "losing the focus forgets every finger" {
  set_time_limit(600s)
  tab = open_settled()
  tab.finger_down(css("canvas"), 334, 131.5, finger: 1)
  expect ends_up_tilted(tab)
  tab.finger_down(css("canvas"), 204, 131.5, finger: 2)
  tab.hide()
  tab.show()
  tab.finger_up(finger: 2)
  tab.finger_move(css("canvas"), 340, 131.5, finger: 1)
  expect not ends_up_tilted(tab)
}

// ## The mouse

test "a drag lets go of the pan when the window loses the focus" {
  set_time_limit(600s)
  tab = open_settled()
  press_scene(tab, 1.3, 0)
  expect ends_up_tilted(tab)
  tab.hide()
  tab.show()
  expect not ends_up_tilted(tab)
}

test "a mouse holds the pan only by its main button, and can let go over a control" {
  set_time_limit(600s)
  tab = open_settled()
  tab.right_click(css("canvas"))
  expect tab.is_visible("Take the pan")

  press_scene(tab, 0, 0)
  expect not ends_up_tilted(tab)
  tab.point_at("New gravel", 5, 5)
  expect ends_up_tilted(tab)
  tab.pointer_up()
  tab.point_at(css("canvas"), 334, 160)
  expect not ends_up_tilted(tab)
}

// test/context_menu.mjs checks that no menu opens.
test "asking for a context menu during a pour doesn't let go" {
  set_time_limit(600s)
  tab = open_settled()
  press_scene(tab, 1.3, 0)
  tab.fire_event(css("canvas"), "contextmenu")
  expect ends_up_tilted(tab)
  tab.pointer_up()
  expect not ends_up_tilted(tab)
}

test "a mouse that holds the pan outweighs an arrow, which takes over when the mouse lets go" {
  set_time_limit(600s)
  tab = open_settled()
  press_scene(tab, 0, 0)
  tab.key_down("right")
  wait(4s)
  expect counts(tab).in_heap == 0
  tab.pointer_up()
  wait(3s)
  expect tab.is_visible(Advice.pour.words) and counts(tab).in_heap > 0
}
