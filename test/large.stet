// Walks a floor that's far larger than any warden's: 100 rooms, 100 people and 13,000 cells.
import ./screen

const rooms_per_side = 50
const room_depth = 20

fn mark(number: Int) -> Char { Char.of(u32(0x4e00 + number)) else panic("not a character") }

fn row_of_rooms(first_person: Int) -> Text {
  people = List.filled_by(rooms_per_side, room => "#{mark(first_person + room)}....").join("")
  "{people}#\n" + ("#.....".repeat(rooms_per_side) + "#\n").repeat(room_depth - 1)
}

fn large_plan() -> Text {
  wall = "######".repeat(rooms_per_side) + "#\n"
  doors = "###+##".repeat(rooms_per_side) + "#\n"
  corridor = "1@{".".repeat(rooms_per_side * 6 - 2)}#\n"
  rows = [wall, row_of_rooms(0), doors, corridor, doors, row_of_rooms(rooms_per_side), wall]
  var plan = "map\n{rows.join("")}end\n"
  for number in 0..rooms_per_side * 2 {
    plan.add("person {mark(number)} {["leaves", "waits", "wanders"][number % 3]} Clerk {number}\n")
  }

  plan + "exit 1 Stairs\nroom {mark(rooms_per_side - 1)} Far end\n"
}

// The same, with a refuge at the far end of the corridor, and 100 more people along it who stay.
fn crowded_plan() -> Text {
  marks = List.filled_by(100, number => mark(rooms_per_side * 2 + number))
  crowd = marks.map(each => "{each}.").join("")
  var plan = large_plan().replace("@" + ".".repeat(298), "@{crowd}{".".repeat(97)}R")
  for number, person in marks {
    plan.add("person {person} {["refuses", "needs-help"][number % 2]} Guest {number}\n")
  }

  plan + "refuge R by 1\n"
}

fn main() {
  steps: List<(Text, Text)> = [
    ("\r" + "l".repeat(298), "4:58"),
    ("w", "Your way out is Stairs, 299 seconds away."),
    ("h".repeat(299), "You left by Stairs at 9:57."),
    ("\r" + "l".repeat(53) + "kkk", "██Far end"),
  ]
  screen.play(large_plan(), steps)

  keys = "\r" + "dllll".repeat(49) + "d" + " ".repeat(300) + "c" + "h".repeat(197)
  screen.play(crowded_plan(), [(keys, "with 100 reported inside"), ("\x1b[F\r", "G*██")])
}
