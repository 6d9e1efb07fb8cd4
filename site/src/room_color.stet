const colors: List<Literal> = [
  "#e9a23b", "#4fa79e", "#e07a62", "#6f9bd1", "#a585c9", "#86b05c", "#d981a8", "#b08d63", "#58b7d3",
  "#c7bb45",
]

pub const color_count = colors.size

// A room has the same color in the house, on the trucks and in the quote.
pub fn room_color(room_id: Int) -> Literal { colors[(room_id - 1).floor_mod(colors.size)] }
