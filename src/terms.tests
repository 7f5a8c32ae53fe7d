import keys { FakeKeys }
import tasks
import server/scenarios { anonymous, wait }
import ./scenes {
  call_division, convene, enrol, run_sql_slowly, signed_in, terms_json, try_open, with_server,
}

with scenarios, Keys, KeyChecks = FakeKeys.with_keys([("DATABASE_URL", "".bytes)])

test "a division shows its terms and seats, and one without terms shows neither" {
  with_server(() => {
    clerk = convene().clerk
    for sent in [
      `{"majority":"simple","quorum":4,"certificates":2}`,
      `{"majority":"two_thirds","quorum":0,"certificates":0}`,
      `{"majority":"absolute","quorum":10000,"certificates":4}`,
    ] {
      opened = try_open(clerk, terms: sent)
      expect opened.status() == 201
      expect opened.json_at("terms") == sent and opened.int_at("seats") == 6
      expect anonymous().get("/divisions/{opened.int_at("id")}").body == opened.body
      expect anonymous().get("/divisions").json_at("items.0") == opened.body
    }

    plain = anonymous().get(call_division(clerk))
    expect not plain.contains("terms") and not plain.contains("seats")
  })
}

test "any other terms are refused, and open nothing" {
  with_server(() => {
    clerk = signed_in("clerk")
    for sent in [
      `{"majority":"simple","certificates":0}`,
      `{"majority":"simple","quorum":0}`,
      `{"quorum":0,"certificates":0}`,
      `{"majority":"simple","quorum":-1,"certificates":0}`,
      `{"majority":"simple","quorum":10001,"certificates":0}`,
      `{"majority":"simple","quorum":1.5,"certificates":0}`,
      `{"majority":"simple","quorum":null,"certificates":0}`,
      `{"majority":"simple","quorum":0,"certificates":-1}`,
      `{"majority":"simple","quorum":0,"certificates":5}`,
      `{"majority":"most","quorum":0,"certificates":0}`,
      `{"majority":"simple","quorum":0,"certificates":0,"seats":1}`,
      `{}`,
      `null`,
      `"simple"`,
    ] {
      expect try_open(clerk, terms: sent).status() == 400
    }

    expect anonymous().get("/divisions").int_at("items.size") == 0
  })
}

test "seats are the active members at the opening, whatever happens to the roll afterward" {
  with_server(() => {
    house = convene()
    first = call_division(house.clerk, terms: terms_json(:absolute))
    _ = house.clerk.patch("/people/{house.flo}", `{"is_active":false}`)
    _ = house.clerk.patch("/people/{house.ann.id}", `{"role":"teller"}`)
    second = call_division(house.clerk, terms: terms_json(:absolute))
    _ = enrol(house.clerk, "gus")
    third = call_division(house.clerk, terms: terms_json(:absolute))
    expect [first, second, third].map(path => anonymous().get(path).int_at("seats")) == [6, 4, 5]
  })
}

test "seats are counted after a change to the roll that the opening had to wait for" {
  with_server(() => {
    house = convene()
    (_, division) = tasks.all(
      () => run_sql_slowly("update person set is_active = id <> {house.flo}"),
      () => {
        wait(100ms)
        call_division(house.clerk, terms: terms_json(:absolute))
      },
    )

    expect anonymous().get(division).int_at("seats") == 5
  })
}
