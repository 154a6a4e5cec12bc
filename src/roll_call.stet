// Accounts for every occupant, by name, as things stood when the walk ended.
import ./drill { Drill }
import ./floor { Cell }
import ./plan { Second }

pub type Whereabouts = safe(exit: Size, time: Second) | inside(cell: Cell, reported_at: Second?)

pub data Answer { name: Text, whereabouts: Whereabouts }

pub fn call_roll(walk: Drill) -> List<Answer> {
  claim result.size == walk.plan.people.size
  claim every number, answer in result { answer.name == walk.plan.people[number].name }
  claim every number, answer in result {
    match answer.whereabouts {
      :safe(exit, time) => walk.now().people[number].activity == :out(exit, time)
      :inside(cell, reported_at) => walk.now().people[number].activity is not :out(_, _)
        and walk.now().people[number].cell == cell
        and walk.now().people[number].reported_at == reported_at
    }
  }

  // Nobody is called safe who is still on the floor.
  claim every number, answer in result {
    (answer.whereabouts is :safe(_, _))
      == (walk.plan.floor.tile(walk.now().people[number].cell) is :exit)
  }

  // Rule 9: nobody reported is counted as out, and they're just where she saw them when she called.
  claim every number, answer in result {
    if walk.now().people[number].reported_at is some(call) {
      call > 0
        and call <= walk.time()
        and answer.whereabouts == :inside(walk.scenes[call - 1].people[number].cell, call)
    }
  }

  List.filled_by(walk.plan.people.size, number => {
    occupant = walk.now().people[number]
    Answer {
      name: walk.plan.people[number].name,
      whereabouts: if occupant.activity is :out(exit, time) {
        :safe(exit, time)
      } else {
        :inside(occupant.cell, occupant.reported_at)
      },
    }
  })
}
