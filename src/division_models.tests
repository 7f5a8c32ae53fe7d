// Whole divisions, with their steps in any order, against plain models. The models are written from
// SPEC.md, README.md and NOTES.md, and mustn't call the code that they check.
import keys { FakeKeys }
import server/scenarios { anonymous, move_clock }
import ./ballots { Side }
import ./scenes {
  call_division, certify, convene, is_refused, listed_sides, move_close, record, strike, terms_json,
  try_publish, try_publish_casting, vote, window_of, with_server,
}
import ./terms { CastingVote, Majority }

with scenarios, Keys, KeyChecks = FakeKeys.with_keys([("DATABASE_URL", "".bytes)])

// ## A division without terms

type Seat = Int where 0 <= it <= 1
type Periods = Int where 1 <= it <= 4  // Each is four minutes.

type Step =
  | cast(Seat, Side)
  | pass_lobby(Seat, Side)
  | strike_out(Seat)
  | let_time_pass
  | move_close(Periods)
  | publish

test "a division agrees with a plain model" (steps: [Step; 12]) {
  set_time_limit(5m)
  with_server(() => {
    house = convene()
    (members, division) = ([house.ann, house.bea], call_division(house.clerk))
    var remote = Map<Int, Side>(), lobby = Map<Int, Side>(), minutes = 0, is_published = false
    var close = 8, last_cast = 0  // These are minutes since the opening too.
    for step in steps {
      match step {
        :cast(seat, side) => {
          (member, is_allowed) = (members[seat], minutes < close)
          expect vote(member.client, division, side).status() == if is_allowed { 200 } else { 409 }
          if is_allowed {
            remote[member.id] = side
            last_cast = minutes
          }
        }
        :pass_lobby(seat, side) => {
          id = members[seat].id
          is_allowed = not is_published and (lobby.get(id) else side) == side
          expect record(house.tess.client, division, id, side).status()
            == if is_allowed { 204 } else { 409 }
          if is_allowed { lobby[id] = side }
        }
        :strike_out(seat) => {
          id = members[seat].id
          expected = if is_published { 409 } else if lobby.has(id) { 204 } else { 404 }
          expect strike(house.tess.client, division, id).status() == expected
          if not is_published { _ = lobby.swap_remove(id) }
        }
        :let_time_pass => {
          move_clock(4m)
          minutes += 4
        }
        :move_close(periods) => {
          wanted = 4 * periods
          is_in_time = if wanted > close { minutes < close } else { last_cast < wanted }
          is_allowed = wanted == close or (is_in_time and not is_published)
          expect move_close(house.clerk, division, 60 * wanted).status()
            == if is_allowed { 200 } else { 409 }
          if is_allowed { close = wanted }
          expect window_of(anonymous().get(division)) == 1m * close
        }
        :publish => {
          is_allowed = minutes >= close and not is_published
          expect try_publish(house.clerk, division).status() == if is_allowed { 201 } else { 409 }
          if is_allowed { is_published = true }
        }
      }
    }

    move_clock(1m * close)
    _ = try_publish(house.clerk, division)
    sides = listed_sides(division)
    for member in members {
      expect sides.get(member.id) == (lobby.get(member.id) else remote.get(member.id))
    }
  })
}

// ## A division with terms

type Few = Int where 0 <= it <= 2

// Ann has voted aye remotely, and the window has closed. Seat 0 is Ann or Tess, and 1 is Bea or
// Tom.
type LateStep =
  | pass_lobby(Seat, Side)
  | strike_out(Seat)
  | certify_rightly(Seat)
  | certify_ayes(Seat, Few)
  | publish(CastingVote?)

fn figures(votes: Map<Int, Side>) -> (Int, Int, Int) {
  sides = votes.values()
  (
    sides.count(side => side == :aye),
    sides.count(side => side == :no),
    sides.count(side => side == :abstain),
  )
}

// There are three seats.
fn modeled_outcome(majority: Majority, quorum: Int, list: Map<Int, Side>) -> Str {
  (ayes, noes, _) = figures(list)
  if list.size < quorum { return "no_quorum" }
  match (majority, ayes, noes) {
    (:simple, 0, 0) | (:simple, 1, 1) => "tied"
    (_, 2, 0) | (:simple, 1, 0) | (:two_thirds, 1, 0) => "carried"
    else => "not_carried"
  }
}

test "a division with terms agrees with a plain model" (
  majority: Majority,
  quorum: Few,
  needed: Few,
  steps: [LateStep; 12],
) {
  set_time_limit(5m)
  with_server(() => {
    house = convene()
    (clerk, members, tellers) = (house.clerk, [house.ann.id, house.bea.id], [house.tess, house.tom])
    for id in [house.di, house.ed, house.flo] {
      _ = clerk.patch("/people/{id}", `{"is_active":false}`)
    }

    division = call_division(clerk, terms: terms_json(majority, quorum, needed))
    _ = vote(house.ann.client, division, :aye)
    move_clock(8m)

    var lobby = Map<Int, Side>(), certified = Set<Int>()
    for step in steps {
      var list = copy lobby
      _ = list.get_or_insert(house.ann.id, :aye)
      outcome = modeled_outcome(majority, quorum, list)
      count = clerk.get("{division}/count")
      expect (count.int_at("ayes"), count.int_at("noes"), count.int_at("abstentions"))
        == figures(list)
      expect count.text_at("outcome") == outcome

      (ayes, noes, abstentions) = figures(lobby)
      match step {
        :pass_lobby(seat, side) => {
          _ = record(house.tess.client, division, members[seat], side)
          if not lobby.has(members[seat]) {
            lobby[members[seat]] = side
            certified.clear()
          }
        }
        :strike_out(seat) => {
          _ = strike(house.tom.client, division, members[seat])
          if lobby.swap_remove(members[seat]) is not none { certified.clear() }
        }
        :certify_rightly(seat) => {
          expect certify(tellers[seat].client, division, ayes, noes, abstentions).status() == 204
          certified.add(seat)
        }
        :certify_ayes(seat, counted) => {
          expect certify(tellers[seat].client, division, counted, noes, abstentions).status()
            == if counted == ayes { 204 } else { 409 }
          if counted == ayes { certified.add(seat) }
        }
        :publish(casting_vote) => {
          reply = match casting_vote {
            some(given) => try_publish_casting(clerk, division, given.name)
            none => try_publish(clerk, division)
          }

          if certified.size < needed {
            expect is_refused(reply, 409, "uncertified")
          } else if outcome == "tied" and casting_vote is none {
            expect is_refused(reply, 409, "tied")
          } else if outcome != "tied" and casting_vote is not none {
            expect is_refused(reply, 409, "not_tied")
          } else {
            result = anonymous().get("{division}/result")
            expect result.int_at("certified_by.size") == certified.size
            expect result.text_at("outcome") == match casting_vote {
              some(:aye) => "carried"
              some(:no) => "not_carried"
              none => outcome
            }

            return
          }
        }
      }

      expect house.certifiers(division).join(" ")
        == certified.keys().sorted().map(seat => ["Tess", "Tom"][seat]).join(" ")
    }
  })
}
