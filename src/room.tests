// A cylinder's room, when typed times can't settle which of its entries came last.
import json
import random
import server/scenarios { Reply, move_clock }
import ./scenes {
  conflict, correct_job, created, job, new_building, new_cylinder, new_machine, plan_recovery,
  supervisor, void, weigh, with_server,
}

with scenarios

// Each scene has these.
const cylinder = 1
const machine = 1
const other_machine = 2

// The cylinder weighs 15 kg, and is full at 28 kg.
fn set_up() {
  building = new_building("Library")
  expect new_cylinder("C-1", 15_000) == cylinder and new_machine(building, "Roof") == machine
  expect new_machine(building, "Attic") == other_machine
}

fn shown() -> Reply { supervisor().get("/cylinders/{cylinder}") }
fn room_g() -> Int { shown().int_at("room_g") }

// Checks the cylinder at 15 kg, and then records a recovery of 12 kg with an earlier time. Returns
// the recovery's id.
fn check_then_recover(earlier_by: Duration) -> Int {
  now = Clock.now()
  _ = created(weigh(supervisor(), cylinder, 15_000, "{now}"))
  created(job(supervisor(), "recover", cylinder, machine, 15_000, 27_000, "{now - earlier_by}"))
}

test "a recovery that's typed as just before a check takes up room, until the next weighing" {
  with_server(() => {
    set_up()
    _ = check_then_recover(earlier_by: 30s)
    expect shown().int_at("weight_g") == 15_000 and shown().int_at("contents_g") == 7_000
    expect supervisor().get("/cylinders/{cylinder}/history").int_at("balance.vanished_g") == 12_000
    expect room_g() == 1_000

    expect conflict(plan_recovery(supervisor(), cylinder, machine, 1_001)) == "over_fill_limit"
    plan = created(plan_recovery(supervisor(), cylinder, machine, 1_000))
    expect supervisor().post("/plans/{plan}/cancel", "").status() == 200

    _ = created(weigh(supervisor(), cylinder, 15_000))
    expect room_g() == 13_000
  })
}

test "such a recovery spoils an open plan, until it's voided" {
  with_server(() => {
    set_up()
    path = "/plans/{created(plan_recovery(supervisor(), cylinder, other_machine, 12_000))}"
    recovery = check_then_recover(earlier_by: 30s)
    expect supervisor().get(path).text_at("hazard") == "over_fill_limit"
    expect void(recovery).status() == 204 and not supervisor().get(path).contains("hazard")
  })
}

test "a recovery that was done an hour or more before a check takes up no room" {
  (earlier_by, expected_g) = each((1h - 1ms, 1_000), (1h, 13_000))
  with_server(() => {
    set_up()
    _ = check_then_recover(earlier_by)
    expect room_g() == expected_g
  })
}

test "a replacement counts as recorded when its original was" {
  with_server(() => {
    set_up()
    at = "{Clock.now() - 24h}"
    typo = created(job(supervisor(), "recover", cylinder, machine, 15_000, 23_800, at))
    _ = created(job(supervisor(), "add", cylinder, machine, 23_300, 14_600, at))
    _ = created(correct_job(typo, 15_000, 23_300))
    expect room_g() == 13_400
  })
}

// ## Drawn histories

// Records a check, a job, a refill or a reclaim that takes the cylinder from one weight to another.
fn send(edit rng: random.Rng, before_g: Int, after_g: Int, done_at: Moment) -> Reply {
  if after_g == before_g { return weigh(supervisor(), cylinder, after_g, "{done_at}") }
  (kind, list) = if after_g > before_g { ("recover", "refills") } else { ("add", "reclaims") }
  if rng.below(3) > 0 {
    return job(supervisor(), kind, cylinder, machine, before_g, after_g, "{done_at}")
  }

  body = json.object().put("before_g", before_g).put("after_g", after_g).put("done_at", "{done_at}")
  supervisor().post("/cylinders/{cylinder}/{list}", body.finish())
}

fn draw_weight(edit rng: random.Rng) -> Int { 9_000 + 2_000 * rng.below(10) }

// This follows the real gas, and knows nothing of how the room is worked out.
test "no plan overfills a cylinder, however its entries' times are rounded within the hour" {
  var rng = random.new(each(0..6))
  with_server(() => {
    set_up()
    var real_g = 15_000
    for _ in 0..25 {
      move_clock(20s * rng.below(60))
      after_g = if rng.below(3) == 0 { real_g } else { draw_weight(edit rng) }
      rounding = [1ms, 1m, 15m, 1h][rng.below(4)]
      _ = created(send(edit rng, real_g, after_g, Clock.now().round_down(rounding)))
      real_g = after_g

      too_much = plan_recovery(supervisor(), cylinder, other_machine, 28_001 - real_g)
      expect conflict(too_much) == "over_fill_limit"
    }
  })
}

// An unvoided entry. `turn` is when it, or its original, was recorded.
data Weighing { id: Int, turn: Int, done_at: Moment, after_g: Int, is_recovery: Bool }

test "the room goes by the last entry, or a heavier one that was recorded since and done near it" {
  var rng = random.new(each(0..8))
  with_server(() => {
    set_up()
    var on_record = List<Weighing>(), latest = Clock.now().round_down(1h) - 24h * 9
    for turn in 0..30 {
      after_g = draw_weight(edit rng)
      at = on_record.size - 1 - rng.below(4)
      match rng.below(6) {
        0 if at >= 0 => expect void(on_record.remove(at).id).status() == 204
        1 | 2 if at >= 0 and on_record[at].is_recovery => {
          id = created(correct_job(on_record[at].id, 8_000, after_g))
          on_record[at] = Weighing { ..on_record[at], id, after_g }
        }
        else => {
          if rng.below(4) == 0 { latest += 30m }
          done_at = latest - [0s, 0s, 1ms, 30m, 1h - 1ms, 1h, 2h][rng.below(7)]
          reply = send(edit rng, draw_weight(edit rng), after_g, done_at)
          is_recovery = reply.text_at("kind") == "recover"
          on_record.push(Weighing { id: created(reply), turn, done_at, after_g, is_recovery })
        }
      }

      var weight_g = 15_000, heaviest_g = 15_000
      if on_record.max_by(each => (each.done_at, each.turn)) is some(last) {
        (weight_g, heaviest_g) = (last.after_g, last.after_g)
        for other in on_record {
          if other.turn > last.turn and last.done_at - other.done_at < 1h {
            heaviest_g = max(heaviest_g, other.after_g)
          }
        }
      }

      expect shown().int_at("weight_g") == weight_g and room_g() == 28_000 - heaviest_g
      plan = created(plan_recovery(supervisor(), cylinder, other_machine, 28_000 - heaviest_g))
      expect supervisor().post("/plans/{plan}/cancel", "").status() == 200
    }
  })
}
