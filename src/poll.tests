import ./samples { first_era }

const history_json = `"history":{"eras":[{"number":1,"after":0}],"position":7}`

fn parse(fields: Str) -> Answer { parse_answer("\{{history_json},{fields}}\n") }

test "the status of a primary and of a copy are read" {
  expect parse(`"role":"primary","uptime":3`)
    == :answered(:primary(Primary { history: first_era(7) }))
  expect parse(`"role":"copy","applied":5,"source":"db1","in_contact":true`)
    == :answered(:replica(Replica {
      history: first_era(7),
      applied: 5,
      source: "db1",
      in_contact: true,
    }))

  expect parse(`"role":"copy","applied":7,"source":null,"in_contact":false`)
    == :answered(:replica(Replica {
      history: first_era(7),
      applied: 7,
      source: none,
      in_contact: false,
    }))
}

test "a status that's incomplete or impossible counts as no answer" {
  fields = each(
    `"role":"leader"`,
    `"applied":5`,
    `"role":"copy","applied":5,"source":"db1"`,
    `"role":"copy","applied":8,"source":"db1","in_contact":true`,
    `"role":"copy","applied":-1,"source":"db1","in_contact":true`,
  )
  expect parse(fields) is :silent(_)
  expect parse_answer("") is :silent(_)
}

test is_name {
  "db-1.example:5432" => true
  ""                  => false
  "--force"           => false
  "a b"               => false
}
