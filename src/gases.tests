// The names by which people know one gas.
import json
import random
import sql { Sql }
import server/scenarios
import ./scenes {
  add_gas, is_marked_after_patch, created, is_marked, new_building, new_cylinder, new_machine,
  plan_recovery, retire, supervisor, with_server, with_upgrade,
}

with scenarios

fn gas_of(path: Str) -> Text { supervisor().get(path).text_at("gas") }

test "a machine takes R-410A, and is recovered into it, by any of its names" {
  name = each("410A", "hfc-410a", "R 410A")
  with_server(() => {
    cylinder = new_cylinder("C-1", 15_000)
    machine = new_machine(new_building("Library"), "Roof", name)
    expect gas_of("/machines/{machine}") == "R410A"
    expect add_gas(cylinder, machine, 100).json_at("warnings") == "[]"
    _ = created(plan_recovery(supervisor(), cylinder, machine, 100))

    expect not is_marked_after_patch("/cylinders/{cylinder}", `{"gas":"410A"}`)
    expect not is_marked_after_patch("/machines/{machine}", `{"gas":"HFC 410A"}`)
  })
}

test "a gas is shown by its R number, if it has one" {
  with_server(() => {
    building = new_building("Library")
    for (name, shown) in [("HCFC-22", "R22"), ("HFO-1234ze(E)", "R1234ZE(E)"), ("CO2", "CO2")] {
      expect gas_of("/machines/{new_machine(building, name, name)}") == shown
      expect gas_of("/cylinders/{new_cylinder(name, 15_000, name)}") == shown
    }
  })
}

test "a name that was saved before the upgrade is respelled, which sets and clears no mark" {
  saved: List<Sql> = [
    """
      insert into building (name) values ('Library');
      insert into machine (building_id, name, gas, full_charge_g, starts_empty, is_mixed)
      values (1, 'Pure', '410A', 10000, false, false), (1, 'Marked', '410A', 10000, false, true);
      insert into cylinder (serial, gas, tare_g, fill_limit_g, opening_g, opened_at, is_mixed)
      values ('Pure', 'HFC410A', 8000, 20000, 15000, '2024-01-01Z', false),
        ('Marked', 'HFC410A', 8000, 20000, 15000, '2024-01-01Z', true)
      """,
  ]

  with_upgrade(from: :respell_machine_gases, saved, () => {
    for list in ["/machines", "/cylinders"] {
      expect gas_of("{list}/1") == "R410A" and gas_of("{list}/2") == "R410A"
      expect not is_marked("{list}/1") and is_marked("{list}/2")
    }

    _ = created(plan_recovery(supervisor(), 1, 1, 100))
  })
}

// ## Every kind of name

const families: List<Text> = ["", "R", "CFC", "HCFC", "HFC", "HFO", "HC"]

const near_misses: List<Text> = [
  "RC", "RE", "RR", "RHFC", "H", "HF", "FC", "HCFO", "HFCR", "CO", "(",
]

// Returns the name in any case, with hyphens and spaces anywhere.
fn retype(edit rng: random.Rng, name: Str) -> Text {
  var typed = ""
  for at in 0..name.size {
    typed.add(["", "", "-", " "][rng.below(4)])
    typed.add(if rng.below(2) == 0 { name[at..at + 1].lower_ascii() } else { name[at..at + 1] })
  }

  typed
}

test "names are one gas just when they have the same number, and other names keep their letters" {
  var rng = random.new(each(0..200))
  var number = "{rng.below(10)}"
  for _ in 0..rng.below(6) { number.add(["0", "14", "A", "R", "HC", "(E)"][rng.below(6)]) }
  for prefix in families + near_misses {
    expected = if families.has(prefix) { "R{number}" } else { prefix + number }
    name = GasName.of(retype(edit rng, prefix + number)) else panic("it's short enough")
    expect standard_spelling(name) == expected
  }
}

test "every route and the upgrade spell a name alike, even one of the longest" {
  (prefix, is_longest) = (each(families + near_misses), each(false, true))
  number = if is_longest { "2".repeat(40 - prefix.size) } else { "22" }
  name = prefix + number
  expected = if families.has(prefix) { "R{number}" } else { name }
  saved: List<Sql> = [
    "insert into building (name) values ('Library')",
    """
      insert into machine (building_id, name, gas, full_charge_g, starts_empty)
      values (1, 'Saved', {name}, 10000, false)
      """,
    """
      insert into cylinder (serial, gas, tare_g, fill_limit_g, opening_g, opened_at)
      values ('Saved', {name}, 8000, 20000, 15000, '2024-01-01Z')
      """,
  ]

  with_upgrade(from: :respell_machine_gases, saved, () => {
    _ = (new_machine(1, "New", name), new_cylinder("New", 15_000, name))
    _ = (new_machine(1, "Corrected", "R-32"), new_cylinder("Corrected", 8_000, "R-32"))
    for list in ["/machines", "/cylinders"] {
      expect not is_marked_after_patch("{list}/3", json.object().put("gas", name).finish())
      for id in 1..=3 {
        expect not is_marked_after_patch("{list}/{id}", `{"is_mixed":false}`)
        expect gas_of("{list}/{id}") == expected
      }

      too_long = json.object().put("gas", name.pad_end(41, '2')).finish()
      expect supervisor().patch("{list}/1", too_long).status() == 400
    }

    converted = retire(3, convert_to: name).int_at("retirement.replaced_by_id")
    expect gas_of("/machines/{converted}") == expected
  })
}
