// Where a mixture goes, whatever the order in which the jobs are recorded.
import random
import server/scenarios { Reply, move_clock }
import ./scenes {
  is_marked_after_patch, created, is_marked, job, new_building, new_cylinder, new_machine,
  supervisor, void, with_server,
}

with scenarios

// Machines and cylinders 1 to 4 hold R-410A, and number 5 of each holds R-22.
const other_gas = 5

data Move { is_add: Bool, cylinder: Int, machine: Int, grams: Int, day: Int }

// The paths of where its gas came from, and where it went.
fn Move.ends(self) -> (Text, Text) {
  (cylinder, machine) = ("/cylinders/{@cylinder}", "/machines/{@machine}")
  if @is_add { (cylinder, machine) } else { (machine, cylinder) }
}

fn Move.spread(self, edit reached: Set<Text>) {
  (from, to) = @ends()
  if @grams > 0 and reached.has(from) { reached.add(to) }
}

fn draw_move(edit rng: random.Rng) -> Move {
  Move {
    is_add: rng.below(2) == 0,
    cylinder: 1 + rng.below(4),
    machine: 1 + rng.below(4),
    grams: if rng.below(6) == 0 { 0 } else { 10 },
    day: 1 + rng.below(5),
  }
}

fn draw_mistake(edit rng: random.Rng) -> Move {
  move = Move { ..draw_move(edit rng), grams: 10, day: 1 + rng.below(3) }
  if move.is_add {
    Move { ..move, cylinder: other_gas }
  } else {
    Move { ..move, machine: other_gas }
  }
}

// The paths of whatever really holds some R-22, once all the jobs are done.
fn reached_by_other_gas(moves: [Move]) -> Set<Text> {
  var reached = Set.of(["/machines/{other_gas}", "/cylinders/{other_gas}"])
  for move in moves.sorted_by(each => each.day) { move.spread(edit reached) }

  reached
}

fn register(last_machine_as: Str) {
  building = new_building("Library")
  for id in 1..other_gas {
    _ = (new_machine(building, "M-{id}"), new_cylinder("C-{id}", 20_000))
  }

  _ = (new_machine(building, "Old", last_machine_as), new_cylinder("Old", 20_000, "R-22"))
}

// A job is done at the start of its day.
fn send(move: Move, today: Int = 9) -> Reply {
  (kind, gain_g) = if move.is_add { ("add", -move.grams) } else { ("recover", move.grams) }
  at = "{Clock.now().round_down(24h) + 24h * (move.day - today)}"
  job(supervisor(), kind, move.cylinder, move.machine, 20_000, 20_000 + gain_g, at)
}

test "whatever another gas has reached is marked, in whatever order the jobs are recorded" {
  (seed, is_mistake_last) = (each(0..24), each(false, true))
  var rng = random.new(seed)
  var moves = List.filled_by(16, _ => draw_move(edit rng))
  moves.push(draw_mistake(edit rng))
  if not is_mistake_last {
    moves.push(draw_mistake(edit rng))
    rng.shuffle(edit moves)
  }

  with_server(() => {
    register(last_machine_as: "R-22")
    for move in moves { _ = created(send(move)) }

    reached = reached_by_other_gas(moves)
    for id in 1..other_gas {
      for path in ["/machines/{id}", "/cylinders/{id}"] {
        if reached.has(path) { expect is_marked(path) }

        // A mark has no date, so a job that's recorded after one may pass it on too soon.
        if is_mistake_last { expect is_marked(path) == reached.has(path) }
      }
    }
  })
}

test "whatever a machine's real gas has reached is marked, whenever its label is corrected" {
  (seed, is_corrected_last) = (each(0..16), each(false, true))
  var rng = random.new(seed)
  var moves = List.filled_by(16, _ => draw_move(edit rng))
  for at in 0..3 { moves[at].machine = other_gas }
  rng.shuffle(edit moves)
  corrected_after = if is_corrected_last { moves.size - 1 } else { rng.below(moves.size) }

  with_server(() => {
    register(last_machine_as: "R-410A")
    var done = List<Move>()
    for at, move in moves {
      id = created(send(move))
      if at <= corrected_after and rng.below(6) == 0 {
        expect void(id).status() == 204
      } else {
        done.push(move)
      }

      if at == corrected_after {
        _ = is_marked_after_patch("/machines/{other_gas}", `{"gas":"R-22","is_mixed":false}`)
      }
    }

    reached = reached_by_other_gas(done)
    for id in 1..other_gas {
      for path in ["/machines/{id}", "/cylinders/{id}"] {
        if reached.has(path) or is_corrected_last { expect is_marked(path) == reached.has(path) }
      }
    }

    took_r410a = done.any(move => move.machine == other_gas and move.is_add and move.grams > 0)
    expect is_marked("/machines/{other_gas}") == took_r410a
  })
}

// ## Marks that are cleared
// A supervisor clears a mark later in its day than any job, having emptied out the mixture.

data Clearing { path: Text, day: Int }

// The marks, by README.md's rules.
data Marks { moves: List<Move> = [], clearings: List<Clearing> = [], marked: Set<Text> = Set() }

// Returns whether the job warns of mixed gases.
fn Marks.record(edit self, move: Move) -> Bool {
  (from, to) = move.ends()
  was_mixed =
    @marked.has(from) or @clearings.any(each => each.path == from and each.day >= move.day)
  brings_other_gas = was_mixed or move.cylinder == other_gas or move.machine == other_gas
  if move.grams > 0 and brings_other_gas {
    var reached = Set.of([to])
    for later in @moves.filter(each => each.day > move.day).sorted_by(each => each.day) {
      later.spread(edit reached)
    }

    @marked.add_all(reached)
  }

  @moves.push(move)
  move.grams > 0 and @marked.has(to)
}

// This follows the real gas, and knows nothing of marks or of when a job was recorded.
fn really_mixed(moves: [Move], clearings: [Clearing], today: Int) -> Set<Text> {
  var reached = Set.of(["/machines/{other_gas}", "/cylinders/{other_gas}"])
  for day in 0..=today {
    for move in moves.filter(each => each.day == day) { move.spread(edit reached) }
    for clearing in clearings.filter(each => each.day == day) {
      _ = reached.swap_remove(clearing.path)
    }
  }

  reached
}

test "whatever holds another gas is marked, however late jobs and clearings follow each other" {
  var rng = random.new(each(0..12))
  set_time_limit(5m)
  with_server(() => {
    register(last_machine_as: "R-22")
    var marks = Marks {}
    for today in 9..49 {
      move_clock(24h)
      if rng.below(2) == 0 {
        path = draw_move(edit rng).ends().0
        expect not is_marked_after_patch(path, `{"is_mixed":false}`)
        if marks.marked.has(path) { marks.clearings.push(Clearing { path, day: today }) }
        _ = marks.marked.swap_remove(path)
      }

      drawn = if rng.below(8) == 0 { draw_mistake(edit rng) } else { draw_move(edit rng) }
      move = Move { ..drawn, day: today - rng.below(10) }
      expect send(move, today).json_at("warnings").contains("mixed_gases") == marks.record(move)

      mixed = really_mixed(marks.moves, marks.clearings, today)
      for list in ["/machines", "/cylinders"] {
        listed = supervisor().get(list)
        for id in 1..other_gas {
          is_shown = listed.json_at("items.{id - 1}.is_mixed") == "true"
          if mixed.has("{list}/{id}") { expect is_shown }
          expect is_shown == marks.marked.has("{list}/{id}")
        }
      }
    }
  })
}
