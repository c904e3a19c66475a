// A Session runs the view with no terminal.
import ./sample

test "the screen lists the buildings" {
  var app = App { district: sample.district() }, session = ui.Session.new((80, 24))
  frame = session.render((edit provider) => with ui.View = edit provider { show(edit app) })
  expect frame.text().contains("Bank Tower: 70,000 sq ft")
}
