import ./drill { Action, Drill }
import ./floor { Cell }
import ./plan_file

// Two rooms off a hall. The store has a corner behind a cabinet.
const suite = """
  map
  ###########
  #k...#s.%.#
  #....#....#
  ##+####+###
  1@........2
  ###########
  end
  room @ Hall
  room k Kitchen
  room s Store
  exit 1 West stairs
  exit 2 East stairs
  """

// The text of a small plan, with these lines added.
pub fn suite_with(lines: Str) -> Text { "{suite}\n{lines}" }

// The whole floor is in view at the alarm, through a door that's two steps away.
pub const open_kitchen = """
  map
  #######
  1@./.k#
  #######
  end
  exit 1 Stairs
  room k Kitchen
  """

// The same, with a second exit that's 14 steps away.
pub const long_kitchen = """
  map
  ################
  1@./.k.........2
  ################
  end
  exit 1 Stairs
  exit 2 Back stairs
  room k Kitchen
  """

// Rob Hale is behind a shut door, which she has opened by 0:02.
pub const robs_kitchen = """
  map
  ########
  1@.+.Pk#
  ########
  end
  exit 1 Stairs
  room @ Hall
  room k Kitchen
  person P refuses Rob Hale
  """

// She's four steps from the west stairs, which are blocked at 0:10, and six from the east.
pub const two_way_hall = """
  map
  ###########
  1...@.....2
  ###########
  end
  exit 1 West stairs
  exit 2 East stairs
  room @ Hall
  block 1 at 0:10
  """

// Nia Cole is two steps from the west refuge, whose exit the radio mentions at 0:05.
pub const nias_hall = """
  map
  ###########
  1W.N@....E2
  ###########
  end
  exit 1 West stairs
  exit 2 East stairs
  room @ Hall
  refuge W by 1
  refuge E by 2
  person N needs-help Nia Cole
  block 1 at 0:50
  """

// The same, but the radio mentions both exits at the alarm.
pub const closing_hall = nias_hall.replace("0:50", "0:45") + "\nblock 2 at 0:45"

// Two steps put her between two open doors, at cells 9 and 11.
pub const two_doors = """
  map
  #######
  1././@#
  #######
  end
  exit 1 Stairs
  """

// She's between two open doors, at cells 16 and 30. A second `d` strands Nia Cole in the first.
pub const facing_doors = """
  map
  #######
  #.N..k#
  ##/####
  1.@..W#
  ##/####
  #....s#
  #######
  end
  exit 1 Stairs
  room @ Hall
  room k Kitchen
  room s Store
  refuge W by 1
  person N needs-help Nia Cole
  block 1 at 0:46
  """

// Ann Lee waits three steps away, beyond an open door that's beside the warden.
pub const anns_office = """
  map
  #######
  1.@/.A#
  #######
  end
  exit 1 Stairs
  person A waits Ann Lee
  """

pub const commented = """
  map // the floor
  ########
  1.//.@R#
  ########
  end // of the floor
  exit 1 Stairs // the only one
  room @ Sales//North
  person R refuses Rob Hale // he refuses
  block 1 at 0:40 // early
  """

table action_for(key: Char) -> Action {
  '^'  => :step(:north)
  '>'  => :step(:east)
  'v'  => :step(:south)
  '<'  => :step(:west)
  's'  => :shut_door
  'd'  => :direct
  'c'  => :call
  else => :wait
}

pub fn perform(edit walk: Drill, keys: Str) {
  for key in keys.chars { walk.act(action_for(key)) }
}

pub fn after(keys: Str, lines: Str = "") -> Drill { walk_on(suite_with(lines), keys) }

pub fn walk_on(plan: Str, keys: Str) -> Drill {
  var walk = Drill.new(plan_file.parse(plan), 1)
  perform(edit walk, keys)
  walk
}

pub fn suite_cell(column: Int, row: Int) -> Cell { row * 11 + column }
