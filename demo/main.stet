// Prints a whiteboard as SVG, with an outline around each team's notes.
import markup
import outlines { Group, Rect }

data Team { name: Text, color: Text, notes: List<Int>, parent: Int? = none }

// A parent comes before its children, so that it's painted first.
const teams: List<Team> = [
  Team { name: "Launch", color: "#2563eb", notes: [0, 8] },
  Team { name: "Design", color: "#db2777", notes: [1, 5], parent: 0 },
  Team { name: "Sales", color: "#7c3aed", notes: [13, 14], parent: 0 },
  Team { name: "Research", color: "#059669", notes: [3, 8, 10, 12] },
  Team { name: "Later", color: "#d97706", notes: [4, 9, 15] },
]

// The top left corner of each note.
const corners: List<(Int, Int)> = [
  (50, 60),
  (150, 75),
  (290, 50),
  (420, 60),
  (660, 55),
  (170, 190),
  (300, 160),
  (410, 190),
  (540, 230),
  (680, 170),
  (50, 340),
  (200, 320),
  (340, 400),
  (400, 300),
  (560, 400),
  (690, 330),
]

fn whiteboard() -> Html {
  notes = corners.map(((x, y)) => Rect { x: F64(x), y: F64(y), width: 70.0, height: 46.0 })
  groups = teams.map(team => Group {
    members: team.notes,
    label_width: 7.5 * F64(team.name.char_count()),
    label_height: 14.0,
    parent: team.parent,
  })

  var shapes = List<Html>()
  for i, outline in outlines.draw(notes, groups, margin: 12.0) {
    color = teams[i].color
    shapes.push("""
      <path d="{outline.svg_path()}" fill="{color}" fill-opacity="0.12" stroke="{color}"/>
      """)

    for piece in outline.pieces {
      box = piece.label.box
      shapes.push("""
        <text x="{box.x + box.width / 2.0}" y="{box.y + box.height / 2.0}" fill="{color}"
          font-family="monospace" font-size="12" text-anchor="middle"
          dominant-baseline="central">{teams[i].name}</text>
        """)
    }
  }

  for note in notes {
    shapes.push("""
      <rect x="{note.x}" y="{note.y}" width="{note.width}" height="{note.height}"
        fill="#fef9c3" stroke="#78716c"/>
      """)
  }

  """
    <svg xmlns="http://www.w3.org/2000/svg" viewBox="0 0 820 500">{shapes}</svg>
    """
}

fn main() { Console.print(whiteboard().text()) }
