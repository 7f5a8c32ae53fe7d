// The server on rows that the first release saved.
import keys { FakeKeys }
import sql
import server/scenarios
import ./scenes { joined, record, signed_in, with_upgraded_server }

with scenarios, Keys, KeyChecks = FakeKeys.with_keys([("DATABASE_URL", "".bytes)])

const old_division: Sql = """
  insert into division (question, opened_at, closes_at, opened_by)
  values ('Q', now() - interval '1 hour', now() - interval '1 minute', 1)
  """

test "in an old division, a member who leaves can be recorded, unless they left before the upgrade" {
  people: Sql = """
    insert into person (name, email, role, is_active) values
      ('Left', 'left@chamber.example', 'member', false),
      ('Teller', 'teller@chamber.example', 'teller', true),
      ('Leaving', 'leaving@chamber.example', 'member', true)
    """

  with_upgraded_server([people, old_division], () => {
    clerk = signed_in("clerk")
    tess = joined(clerk, "tess", :teller).client
    for id in 1..=3 {
      expect clerk.patch("/people/{id}", `{"is_active":false}`).status() == 200
    }

    expect [1, 2, 3].map(id => record(tess, "/divisions/1", id, :aye).status()) == [404, 404, 204]
  })
}
