// Recovered gas that hasn't gone back, which excuses the top-ups that follow it.
import server/scenarios
import ./scenes {
  reported, cylinder_and_machine, add_gas, created, large_cylinder, new_building, new_machine,
  open_cases, plan_recovery, recover_gas, supervisor, void, with_server, workshop,
}

with scenarios

fn lost_and_out(machine: Int) -> (Int, Int) {
  shown = supervisor().get("/machines/{machine}")
  (shown.int_at("lost_g"), shown.int_at("out_g"))
}

test "a mistyped recovery warns, and its machine is in the report until it's voided" {
  with_server(() => {
    (cylinder, machine) = cylinder_and_machine(contents_g: 5_000)
    typo = recover_gas(cylinder, machine, 80_000, days_ago: 10)
    expect typo.json_at("warnings") == `["over_full_charge"]`
    expect add_gas(cylinder, machine, 10_000, days_ago: 9).json_at("warnings") == "[]"
    _ = created(add_gas(cylinder, machine, 3_000, days_ago: 5))
    expect reported("lost_g", "out_g") == [(0, 67_000)] and open_cases() == 0

    expect void(created(typo)).status() == 204
    _ = created(recover_gas(cylinder, machine, 8_000, days_ago: 10))
    expect lost_and_out(machine) == (5_000, 0) and open_cases() == 1
  })
}

test "the first gram over the full charge warns, and is still no leak when it goes back" {
  with_server(() => {
    (cylinder, machine) = cylinder_and_machine(contents_g: 5_000)
    expect recover_gas(cylinder, machine, 10_000).json_at("warnings") == "[]"
      and reported("lost_g", "out_g") == []
    expect recover_gas(cylinder, machine, 1).json_at("warnings") == `["over_full_charge"]`
    expect reported("lost_g", "out_g") == [(0, 10_001)]
    expect supervisor().get("/machines").int_at("items.0.out_g") == 10_001

    _ = created(add_gas(cylinder, machine, 10_001))
    expect lost_and_out(machine) == (0, 0) and reported("lost_g", "out_g") == []
  })
}

test "a late recovery is judged at its own place in the history" {
  with_server(() => {
    (cylinder, machine) = cylinder_and_machine(contents_g: 5_000)
    _ = created(recover_gas(cylinder, machine, 9_000, days_ago: 10))
    _ = created(add_gas(cylinder, machine, 9_000, days_ago: 8))
    expect recover_gas(cylinder, machine, 2_000, days_ago: 9).json_at("warnings")
      == `["over_full_charge"]`
    expect lost_and_out(machine) == (0, 2_000) and reported("lost_g", "out_g") == []

    expect recover_gas(cylinder, machine, 9_000, days_ago: 11).json_at("warnings") == "[]"
    expect reported("lost_g", "out_g") == [(0, 11_000)]
  })
}

test "too much gas out is the last warning, and stops no plan" {
  with_server(() => {
    (ann, cylinder, machine) = workshop()
    old_unit = new_machine(1, "Old unit", "R-22")
    expect recover_gas(cylinder, old_unit, 10_001).json_at("warnings")
      == `["mixed_gases","over_fill_limit","over_full_charge"]`

    large = large_cylinder("C-2", 0)
    _ = created(recover_gas(large, machine, 10_001))
    expect recover_gas(large, machine, 0).json_at("warnings") == "[]"
    expect not ann.get("/plans/{created(plan_recovery(ann, large, machine, 50_000))}")
      .contains("hazard")
  })
}
