import ./app { App }
import ./driver { Driver }
import ./example
import ./helpers { piece, random_plan, room_with, solid }
import ./plan { Plan }

fn text_for(drawn: Plan) -> Text { file_text(App.new(drawn).study) }

test "the list ends with the total, and each line with a newline" {
  expect text_for(example.living_room()) == """
    6 barred panels, 60 cm wide and 80 cm high
      3 for a side of 140 cm, with 40 cm to spare
      3 for a side of 180 cm
    In all: 6 panels

    """
  expect text_for(room_with(9, 9, [solid(piece(:fence, (1, 1, 6, 1), 0, 80))]))
    == "1 solid panel, 60 cm wide and 80 cm high\n  1 for a side of 60 cm\nIn all: 1 panel\n"
}

// The rows inside the frame of the dialog that's on the screen.
fn dialog_rows(screen: Str) -> List<Text> {
  screen.lines().filter_map(row => {
    inside = try row.split_text("│").get(1)
    Text(inside.trim_prefix(" ").trim_end())
  })
}

test "the file has the rows that b shows, and its total is that of its sides" (seed: u64) {
  drawn = random_plan(seed)
  var user = Driver(drawn, (80, 100))
  if user.state.study.orders.is_empty() { return }
  rows = dialog_rows(user.press("b"))
  count = rows.filter(row => row.starts_with("  ")).sum(row => {
    row.words().first()?.to_int() else panic("a side has no count")
  })

  expect text_for(drawn)
    == "{rows.join("\n")}\nIn all: {count} {if count == 1 { "panel" } else { "panels" }}\n"
}
