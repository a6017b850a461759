// The names by which people know one gas.
import sql { Sql }
import server/scenarios
import ./scenes {
  add_gas, correct, created, is_marked, new_building, new_cylinder, new_machine, plan_recovery,
  supervisor, with_server, with_upgrade,
}

with scenarios

fn gas_of(path: Str) -> Text { supervisor().get(path).text_at("gas") }

test "a machine takes R-410A, and is recovered into it, by any of its names" {
  name = each("410A", "hfc-410a", "R 410A")
  with_server(() => {
    cylinder = new_cylinder("C-1", 15_000)
    machine = new_machine(new_building("Library"), "Roof", name)
    expect gas_of("/machines/{machine}") == "R410A"
    expect add_gas(cylinder, machine, 100).json_at("warnings") == "[]"
    _ = created(plan_recovery(supervisor(), cylinder, machine, 100))

    expect not correct("/cylinders/{cylinder}", `{"gas":"410A"}`)
    expect not correct("/machines/{machine}", `{"gas":"HFC 410A"}`)
  })
}

test "a gas is shown by its R number, if it has one" {
  with_server(() => {
    building = new_building("Library")
    for (name, shown) in [("HCFC-22", "R22"), ("HFO-1234ze(E)", "R1234ZE(E)"), ("CO2", "CO2")] {
      expect gas_of("/machines/{new_machine(building, name, name)}") == shown
      expect gas_of("/cylinders/{new_cylinder(name, 15_000, name)}") == shown
    }
  })
}

// The migration that respells saved names.
const respelling = 39

test "a name that was saved before the upgrade is respelled, which sets and clears no mark" {
  saved: List<Sql> = [
    """
      insert into building (name) values ('Library');
      insert into machine (building_id, name, gas, full_charge_g, starts_empty, is_mixed)
      values (1, 'Pure', '410A', 10000, false, false), (1, 'Marked', '410A', 10000, false, true);
      insert into cylinder (serial, gas, tare_g, fill_limit_g, opening_g, opened_at, is_mixed)
      values ('Pure', 'HFC410A', 8000, 20000, 15000, '2024-01-01Z', false),
        ('Marked', 'HFC410A', 8000, 20000, 15000, '2024-01-01Z', true)
      """,
  ]

  with_upgrade(from_step: respelling, saved, () => {
    for list in ["/machines", "/cylinders"] {
      expect gas_of("{list}/1") == "R410A" and gas_of("{list}/2") == "R410A"
      expect not is_marked("{list}/1") and is_marked("{list}/2")
    }

    _ = created(plan_recovery(supervisor(), 1, 1, 100))
  })
}
