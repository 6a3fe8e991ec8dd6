import test_tabs
import ./helpers { numbers, open_page }
import ./pointers { drawn, spot_in }

test "each part of a person is drawn around the middle of its disc, and inside it" with test_tabs {
  tab = open_page()
  for person in ["#sitter-ada", "#student"] {
    place = numbers(tab, person, "transform")
    for part in Part.all {
      shape = match part {
        :head => ".head > circle"
        :body => "> path:not([class])"
        :legs => ".legs"
      }

      box = drawn(tab, "{person} {shape}")[0]
      center = Point { x: place[0], y: place[1] + part.down }
      expect spot_in(box, 0.5, 0.5).distance_to(center) < 4.0
      for (across, down) in [(0.0, 0.5), (1.0, 0.5), (0.5, 0.0), (0.5, 1.0)] {
        expect spot_in(box, across, down).distance_to(center) < part.radius
      }
    }
  }
}
