// The panel list in words, for the screen and for a text file.
import ./app { Study }

pub data Line { text: Text, is_heading: Bool }

pub fn lines(study: Study) -> List<Line> {
  width = study.plan.panel_width
  var found = List<Line>()
  for order in study.orders {
    kind = order.fencing.adjective
    panels = order.panels().with_noun("{kind} panel", "{kind} panels")
    found.push(Line {
      text: "{panels}, {width} cm wide and {order.height} cm high",
      is_heading: true,
    })

    for length in order.lengths {
      spare = length.panels * width - length.cm
      overlap = if spare > 0 { ", with {spare} cm to spare" } else { "" }
      found.push(Line {
        text: "  {length.panels} for a side of {length.cm} cm{overlap}",
        is_heading: false,
      })
    }
  }

  found
}

pub fn total(study: Study) -> Int { study.orders.sum(order => order.panels()) }

pub fn file_text(study: Study) -> Text {
  var text = ""
  for line in lines(study) { text.add("{line.text}\n") }
  text.add("In all: {total(study).with_noun("panel", "panels")}\n")
  text
}
