import test_tabs { BrowserTab, css }
import ../page_helpers { start, take_rope }

with test_tabs

fn drag(tab: BrowserTab, x: F64, from_y: F64, to_y: F64) {
  tab.point_at(css("#map"), x, from_y)
  tab.pointer_down()
  tab.point_at(css("#map"), x, to_y)
  tab.pointer_up()
}

test "the rope is dragged by an end or by its middle, and stays where it's dropped" {
  tab = start()
  take_rope(tab, "thorn hedge")
  drag(tab, 50.0, 720.0, 680.0)
  expect tab.texts(css(".handle text")) == ["14", "10"]
  drag(tab, 575.0, 710.0, 740.0)
  tab.point_at(css("#map"), 400.0, 400.0)
  expect tab.texts(css(".handle text")) == ["11", "7"]
  expect tab.value("Knot on the south dike") == "7" and tab.is_visible("4 tasks left")
}

test "the rope can't be dragged into the river" {
  tab = start()
  take_rope(tab, "thorn hedge")
  drag(tab, 750.0, 720.0, 5.0)
  expect tab.texts(css(".handle text")) == ["10", "62"]
  expect tab.is_visible("Too close to the river. Each plot needs 5 knots.")
}

test "a finger drags the rope too" {
  tab = start()
  take_rope(tab, "thorn hedge")
  tab.finger_down(css("#map"), 26.0, 720.0)
  tab.finger_move(css("#map"), 26.0, 640.0)
  tab.finger_up()
  expect tab.texts(css(".handle text")) == ["18", "10"]
}

test "with the rope out on a phone that's held sideways, a thumb can still scroll" {
  set_time_limit(120s)
  tab = start()
  tab.resize(740, 360)
  take_rope(tab, "thorn hedge")
  tab.point_at(css("#map"), 400.0, 450.0)
  map = tab.bounding_box(css("#map"))
  y = 250.0 - tab.bounding_box(css("main")).y
  tab.finger_down(css("main"), 700.0, y)
  tab.finger_move(css("main"), 700.0, y - 100.0)
  tab.finger_up()
  expect map.y < 0.0 and tab.bounding_box(css("#map")).y < map.y - 50.0
}

test "in any window, the map leaves a thumb's width to scroll by, beside it or below it" {
  set_time_limit(120s)
  tab = start()
  take_rope(tab, "thorn hedge")
  for width in [320, 390, 568, 740, 799, 800, 1100] {
    for height in [320, 480, 640, 800, 960] {
      tab.resize(width, height)
      (map, calendar) = (tab.bounding_box(css("#map")), tab.bounding_box(css(".calendar")))
      beside = F64(width) - map.x - map.width
      below = F64(height) - calendar.height - map.height
      expect max(beside, below) >= 48.0
    }
  }
}
