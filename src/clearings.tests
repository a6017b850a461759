// Jobs that are recorded after a supervisor has cleared a mark.
import sql { Sql }
import server/scenarios { move_clock }
import server/test_db
import ./scenes {
  add_gas, conflict, is_marked_after_patch, created, is_marked, job, large_cylinder, new_building,
  new_machine, plan_recovery, recover_gas, supervisor, with_server, with_upgrade, workshop,
}

with scenarios

test "a late job from a cylinder that has since been cleared marks its machine" {
  with_server(() => {
    (library, cylinder) = (new_building("Library"), large_cylinder("C", 5_000))
    (a, b) = (new_machine(library, "A"), new_machine(library, "B"))
    _ = created(recover_gas(cylinder, new_machine(library, "Old", "R-22"), 3_000, days_ago: 10))
    expect not is_marked_after_patch("/cylinders/{cylinder}", `{"is_mixed":false}`)

    expect add_gas(cylinder, a, 500, days_ago: 9).json_at("warnings") == `["mixed_gases"]`
    expect is_marked("/machines/{a}") and not is_marked("/cylinders/{cylinder}")
    expect conflict(plan_recovery(supervisor(), large_cylinder("Empty", 0), a, 100))
      == "mixed_gases"
    expect add_gas(cylinder, b, 500).json_at("warnings") == "[]" and not is_marked("/machines/{b}")
  })
}

test "only a job from before its source's last clearing is judged as mixed" {
  kind = each("add", "recover")
  with_server(() => {
    (ann, cylinder, machine) = workshop()
    (source, receiver, after_g) = if kind == "add" {
      ("/cylinders/{cylinder}", "/machines/{machine}", 19_990)
    } else {
      ("/machines/{machine}", "/cylinders/{cylinder}", 20_010)
    }

    // Both sides are cleared twice, the receiver later than the source.
    for path in [source, source, receiver, receiver] {
      move_clock(1h)
      expect is_marked_after_patch(path, `{"is_mixed":true}`)
        and not is_marked_after_patch(path, `{"is_mixed":false}`)
    }

    // This clears nothing, and nor does any other correction forget the clearing.
    expect not is_marked_after_patch(source, `{"is_mixed":false}`)
    expect not is_marked_after_patch(
      source,
      if kind == "add" { `{"serial":"C-9"}` } else { `{"name":"Attic"}` },
    )

    (early, late) = ("2027-03-01T10:30:00Z", "2027-03-01T11:30:00Z")
    expect job(ann, kind, cylinder, machine, 20_000, after_g, late).json_at("warnings") == "[]"
    expect job(ann, kind, cylinder, machine, 20_000, 20_000, early).json_at("warnings") == "[]"
    expect not is_marked(receiver)
    expect job(ann, kind, cylinder, machine, 20_000, after_g, early).json_at("warnings")
      == `["mixed_gases"]`
    expect is_marked(receiver) and not is_marked(source)
  })
}

test "a job at the very moment of a clearing isn't before it" {
  with_server(() => {
    (ann, cylinder, machine) = workshop()
    expect is_marked_after_patch("/cylinders/{cylinder}", `{"is_mixed":true}`)
    expect not is_marked_after_patch("/cylinders/{cylinder}", `{"is_mixed":false}`)
    ms = test_db.rows("select (extract(epoch from cleared_at) * 1000)::bigint from cylinder")[0][0]
    at = Moment.from_ms(ms?.to_int() else panic("it has been cleared"))
    expect job(ann, "add", cylinder, machine, 20_000, 19_990, "{at}").json_at("warnings") == "[]"
    expect job(ann, "add", cylinder, machine, 20_000, 19_990, "{at - 1ms}").contains("mixed_gases")
  })
}

test "only a mark that's cleared since the upgrade counts" {
  saved: List<Sql> = [
    """
      insert into cylinder (serial, gas, tare_g, fill_limit_g, opening_g, opened_at, is_mixed)
      values ('Cleared', 'R410A', 8000, 20000, 20000, '2024-01-01Z', false),
        ('Marked', 'R410A', 8000, 20000, 20000, '2024-01-01Z', true)
      """,
  ]

  with_upgrade(from: :date_clearings, saved, () => {
    machine = new_machine(new_building("Library"), "Roof")
    for id in [1, 2] {
      expect not is_marked_after_patch("/cylinders/{id}", `{"is_mixed":false}`)
    }

    expect add_gas(1, machine, 10, days_ago: 5).json_at("warnings") == "[]"
    expect add_gas(2, machine, 10, days_ago: 5).json_at("warnings") == `["mixed_gases"]`
  })
}
