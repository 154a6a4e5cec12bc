import ./drill { Action, Drill }
import ./floor { Cell }
import ./plan_file

// Two rooms off a hall. The store has a corner behind a cabinet.
const suite = """
  map
  ###########
  #k...#s.%.#
  #....#....#
  ##+####+###
  1@........2
  ###########
  end
  room @ Hall
  room k Kitchen
  room s Store
  exit 1 West stairs
  exit 2 East stairs
  """

// The text of a small plan, with these lines added.
pub fn suite_with(lines: Str) -> Text { "{suite}\n{lines}" }

// The whole floor is in view at the alarm, through a door that's two steps away.
pub const open_kitchen = """
  map
  #######
  1@./.k#
  #######
  end
  exit 1 Stairs
  room k Kitchen
  """

// The same, with a second exit that's 14 steps away.
pub const long_kitchen = """
  map
  ################
  1@./.k.........2
  ################
  end
  exit 1 Stairs
  exit 2 Back stairs
  room k Kitchen
  """

table action_for(key: Char) -> Action {
  '^'  => :step(:north)
  '>'  => :step(:east)
  'v'  => :step(:south)
  '<'  => :step(:west)
  's'  => :shut_door
  'd'  => :direct
  else => :wait
}

pub fn perform(edit walk: Drill, keys: Str) {
  for key in keys.chars { walk.act(action_for(key)) }
}

pub fn after(keys: Str, lines: Str = "") -> Drill { walk_on(suite_with(lines), keys) }

pub fn walk_on(plan: Str, keys: Str) -> Drill {
  var walk = Drill.new(plan_file.parse(plan), 1)
  perform(edit walk, keys)
  walk
}

pub fn suite_cell(column: Int, row: Int) -> Cell { row * 11 + column }
