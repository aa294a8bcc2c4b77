// The six rooms of Larkspur Hall. They lie on a grid, with a door between each pair of neighbors.

pub table Room | column: u8 | row: u8 | preposition: Str = "in" {
  library      | 0          | 0
  ballroom     | 1          | 0
  terrace      | 2          | 0       | "on"
  cellar       | 0          | 1
  kitchen      | 1          | 1
  garden       | 2          | 1
}

pub table Direction | across: i8 | down: i8 {
  north             | 0          | -1
  south             | 0          | 1
  east              | 1          | 0
  west              | -1         | 0
}

// How many minutes the walk takes.
pub fn Room.distance(self, other: Room) -> Int {
  (Int(@column) - other.column).abs() + (Int(@row) - other.row).abs()
}

pub fn Room.neighbor(self, direction: Direction) -> Room? {
  column = Int(@column) + direction.across
  row = Int(@row) + direction.down
  Room.all.first_where(room => room.column == column and room.row == row)
}

// Where a minute's walk toward the goal ends. Everyone walks east or west first.
pub fn Room.toward(self, goal: Room) -> Room {
  claim if self == goal {
    result == goal
  } else {
    @distance(result) == 1 and result.distance(goal) == @distance(goal) - 1
  }

  if self == goal { return goal }
  direction: Direction = if @column != goal.column {
    if @column < goal.column { :east } else { :west }
  } else {
    if @row < goal.row { :south } else { :north }
  }

  @neighbor(direction) else panic("the grid has no gaps")
}

// Such as "on the terrace".
pub fn Room.as_place(self) -> Text { "{@preposition} the {@name}" }

expect Room.cellar.toward(:terrace) == :kitchen
expect Room.garden.toward(:terrace) == :terrace
expect Room.kitchen.neighbor(:north) == :ballroom
expect Room.kitchen.neighbor(:south) is none
