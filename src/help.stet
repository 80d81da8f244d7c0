// The list of keys, and what the map's marks mean.
import extra/term_ui as ui
import extra/tui { Style }

const rows: List<(Text, Text)> = [
  ("Arrows", "move the cursor 10 cm, or 50 cm with Shift"),
  ("f h t", "draw furniture, a hideout or a tunnel"),
  ("p n w", "draw a pen, a fence or a wall"),
  ("c l", "draw a cable or a plant"),
  ("e m o x", "edit, move, turn or delete the piece at the cursor"),
  ("Space", "pick the next piece at the cursor"),
  ("r a s", "put the rabbit here; his abilities; the room's size"),
  ("Tab", "next hazard (Page Up and Page Down scroll its route)"),
  ("v j", "see the route from the side; watch him take it"),
  ("g z", "show the floor under things; zoom in or out"),
  ("d b", "show his longest runs; list the fence panels"),
  ("k", "write the panel list to a text file beside the plan"),
  ("u q", "undo; quit (the plan is saved as you go)"),
  ("", ""),
  ("R", "where he starts"),
  ("● ○ * 1", "he walks, goes under something, is in the air, lands"),
  ("▲ → ═", "he stands up, stretches; his nose as you watch him"),
  ("· :", "floor that he walks to (green), or jumps to (amber)"),
  ("░ ^ =", "furniture, hideout, tunnel (grey if he can't get on)"),
  ("# ▓ ~ ♣", "barred fence, solid fence, cable, plant"),
]

pub fn dialog() {
  ui.dialog(
    "help",
    "Keys and marks",
    width: :fixed(74),
    () => for (keys, meaning) in rows {
      ui.row(() => {
        ui.label(keys, style: Style { bold: true, color: :cyan }, width: :fixed(9))
        ui.label(meaning)
      })
    },
  )
}
