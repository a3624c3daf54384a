// A Session runs the view with no terminal.
import ./sample

test "the screen lists the stations" {
  var app = App.new(sample.railway()), session = ui.Session.new((80, 24))
  frame = session.render((edit provider) => with ui.View = edit provider { show(edit app) })
  expect frame.text().contains("Port Ellery") and frame.text().contains("Highmoor")
}
