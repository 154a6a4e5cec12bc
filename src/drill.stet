// One practice walk. This module knows nothing about the screen.
import ./floor { Cell, Direction, Floor }

pub type Drill { pub readonly floor: Floor, pub readonly warden: Cell }

pub fn Drill.new() -> Drill {
  Drill { floor: Floor.from_drawing(["#######", "#..=..#", "#.....#", "#######"]), warden: 8 }
}

pub fn Drill.step(edit self, direction: Direction) {
  target = @floor.beside(@warden, direction)
  if @floor.can_stand(target) { @warden = target }
}
