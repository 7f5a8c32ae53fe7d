// The one way to change a division's votes or its window. The claims on `keep_rules` are proved for
// every change that the program passes to `update`, including those of routes that are added later.
import error
import maps
import server/db { Tx }
import server/db_group
import server/row
import ./access { Actor }
import ./ballots { Ballots, Opening, Refusal, Side }
import ./terms { Outcome, Terms }

// Locks the division, applies `change` as `actor` at the present time, and saves the difference.
// Returns what `change` does.
pub fn update<T: Owned>(
  edit tx: Tx,
  division_id: Int,
  actor: Actor,
  change: pure fn(edit Ballots, Actor, Moment) -> T fails Refusal,
) -> T {
  // The actor's entry is held, so they can't have lost it or its role while they wait for the
  // division.
  claim before access.lock_division(_, _) {
    any access.hold_entry(_, held) returned _ {
      held.id == actor.id and held.account_id == actor.account_id
    }
  }

  // The time is read once the lock is held, so a vote can't be judged by the time at which it began
  // to wait.
  claim before database_time(_) { access.lock_division(id: division_id) returned _ }

  // The rules are given that time, and the actor who was passed in.
  claim before keep_rules(_, judged, judged_at, _) {
    judged.id == actor.id and last database_time returned time and judged_at == time
  }

  // There's one save, so no second one can go round the rules.
  claim db_group.update.calls.size <= 1

  access.hold_entry(edit tx, actor)
  access.lock_division(edit tx, division_id)
  now = database_time(edit tx)

  key = db_group.key(["{division_id}"])
  (outcome, _) = db_group.update(edit tx, key, Ballots {}, tables, adds_up, ballots => {
    // The rules see the votes as they were loaded, and what they leave is what's saved.
    claim before keep_rules(given, _, _, _) { given == old ballots }
    claim if succeeds {
      any keep_rules(left, _, _, _) returned _ { left == ballots }
    }

    keep_rules(edit ballots, actor, now, change) catch refusal { fail explain(refusal) }
  })

  outcome
}

// All copies of the server go by this clock, so they close a window together.
pub fn database_time(edit tx: Tx) -> Moment {
  row.required(tx.one<Moment>("select clock_timestamp()"))
}

fn tables(edit ballots: Ballots, edit group: db_group.Tables) {
  group.required_row("division (id)", edit ballots.opening)
  group.rows("remote_vote (division_id, member_id)", edit ballots.remote)
  group.rows("lobby_vote (division_id, member_id)", edit ballots.lobby)
  group.rows("certificate (division_id, teller_id)", edit ballots.certificates)
  group.row("result (division_id)", edit ballots.publication)
  group.rows("listed_vote (division_id, member_id)", edit ballots.list)
}

// Each side's total is the number of names listed under it.
fn adds_up(ballots: Ballots) -> Bool {
  publication = ballots.publication else return ballots.list.is_empty()
  publication.totals.ayes == names_under(ballots, :aye)
    and publication.totals.noes == names_under(ballots, :no)
    and publication.totals.abstentions == names_under(ballots, :abstain)
}

fn names_under(ballots: Ballots, side: Side) -> i128 {
  maps.count(ballots.list, vote => vote.side == side)
}

// A member whom the tellers recorded is listed with that vote, and anyone else with their remote
// vote. A member who cast neither isn't listed.
spec fn is_listed_rightly(ballots: Ballots, member: Int) -> Bool {
  if ballots.lobby.get(member) is some(vote) {
    ballots.list.get(member) is some(listed)
      and listed.name == vote.name
      and listed.side == vote.side
      and listed.manner == :in_person
  } else if ballots.remote.get(member) is some(vote) {
    ballots.list.get(member) is some(listed)
      and listed.name == vote.name
      and listed.side == vote.side
      and listed.manner == :remotely
  } else {
    not ballots.list.has(member)
  }
}

spec fn no_remote_vote_is_late(ballots: Ballots) -> Bool {
  every _, vote in ballots.remote { vote.cast_at < ballots.opening.closes_at }
}

spec fn no_certifier_has_voted(ballots: Ballots) -> Bool {
  every teller: Int {
    if ballots.certificates.has(teller) {
      not ballots.remote.has(teller) and not ballots.lobby.has(teller)
    }
  }
}

// What the terms give for the saved list, before any casting vote.
spec fn due_outcome(ballots: Ballots, agreed: Terms, seats: Int) -> Outcome {
  ayes = Int(names_under(ballots, :aye))
  noes = Int(names_under(ballots, :no))
  if ballots.list.size < agreed.quorum { return :no_quorum }
  match agreed.majority {
    :simple => if ayes > noes { :carried } else if ayes < noes { :not_carried } else { :tied }
    :two_thirds => if ayes > 0 and 3 * ayes >= 2 * (ayes + noes) { :carried } else { :not_carried }
    :absolute => if ayes > noes and ayes > seats - ayes { :carried } else { :not_carried }
  }
}

fn keep_rules<T: Owned>(
  edit ballots: Ballots,
  actor: Actor,
  now: Moment,
  change: pure fn(edit Ballots, Actor, Moment) -> T fails Refusal,
) -> T {
  // ## The window

  // The opening time, the terms and the seats never change.
  claim ballots.opening == Opening { ..(old ballots).opening, closes_at: ballots.opening.closes_at }

  // Only a clerk changes a window, and it then lasts from a second to a week.
  claim if ballots.opening.closes_at != (old ballots).opening.closes_at {
    actor.role == :clerk
      and ballots.opening.opened_at + 1s <= ballots.opening.closes_at
      and ballots.opening.closes_at <= ballots.opening.opened_at + 168h
  }

  // Changing a window alters nothing else.
  claim if ballots.opening.closes_at != (old ballots).opening.closes_at {
    ballots == Ballots { ..old ballots, opening: ballots.opening }
  }

  // A window that has closed is never lengthened, and nor is one that a teller has certified.
  claim if now >= (old ballots).opening.closes_at or not (old ballots).certificates.is_empty() {
    ballots.opening.closes_at <= (old ballots).opening.closes_at
  }

  // ## Remote votes

  // This starts out true, since a division opens with no votes. So no late vote is ever counted.
  claim if no_remote_vote_is_late(old ballots) { no_remote_vote_is_late(ballots) }

  // A remote vote is cast or changed only by its own member, with a confirmed address, before the
  // window closes.
  claim every member: Int {
    if ballots.remote.get(member) != (old ballots).remote.get(member) {
      member == actor.id
        and actor.role == :member
        and actor.is_confirmed
        and now < ballots.opening.closes_at
    }
  }

  // A remote vote is never deleted, and a new one has its member's name and the time it was cast.
  claim every member: Int {
    if ballots.remote.get(member) != (old ballots).remote.get(member) {
      ballots.remote.get(member) is some(vote) and vote.name == actor.name and vote.cast_at == now
    }
  }

  // ## The tellers' records

  // Only a teller makes a record, or strikes one out.
  claim every member: Int {
    if ballots.lobby.get(member) != (old ballots).lobby.get(member) { actor.role == :teller }
  }

  // Nobody can alter how they themselves were recorded, whatever role they have since been given.
  claim ballots.lobby.get(actor.id) == (old ballots).lobby.get(actor.id)

  // A record is never overwritten, and a new one says who made it and when.
  claim every member, record in ballots.lobby {
    match (old ballots).lobby.get(member) {
      some(earlier) => record == earlier
      none => record.teller_id == actor.id and record.recorded_at == now
    }
  }

  // ## Certificates

  // Only its own teller gives a certificate, under their name, after the close of a division with
  // terms. It's never altered.
  claim every teller, certificate in ballots.certificates {
    match (old ballots).certificates.get(teller) {
      some(earlier) => certificate == earlier
      none => teller == actor.id
        and actor.role == :teller
        and certificate.name == actor.name
        and ballots.opening.terms is not none
        and now >= ballots.opening.closes_at
    }
  }

  // Any change to the records ends every certificate, and nothing else ends one.
  claim if ballots.lobby != (old ballots).lobby { ballots.certificates.is_empty() }
  claim every teller: Int {
    if (old ballots).certificates.has(teller) and ballots.lobby == (old ballots).lobby {
      ballots.certificates.has(teller)
    }
  }

  // This starts out true, since a division opens with no certificates. With the rule for the list,
  // it keeps every certifier off that.
  claim if no_certifier_has_voted(old ballots) { no_certifier_has_voted(ballots) }

  // ## The result and its list

  // A published result never changes, and nor do the votes and certificates behind it.
  claim if (old ballots).publication is not none { ballots == old ballots }

  // This starts out true, since a division opens with no result and no list. So the totals that are
  // published are those of the list.
  claim if adds_up(old ballots) { adds_up(ballots) }

  // A result is published only once the window has closed, and its list is the votes as they stood.
  claim if (old ballots).publication is none and ballots.publication is not none {
    now >= ballots.opening.closes_at
      and ballots.remote == (old ballots).remote
      and ballots.lobby == (old ballots).lobby
      and every member: Int { is_listed_rightly(ballots, member) }
  }

  // Only a clerk publishes, and the result says who did and when.
  claim if (old ballots).publication is none and ballots.publication is some(publication) {
    actor.role == :clerk
      and publication.published_by == actor.id
      and publication.published_at == now
  }

  // With terms, it's published on certificates that already stood, and on enough of them.
  claim if (old ballots).publication is none
      and ballots.publication is not none
      and ballots.opening.terms is some(agreed) {
    ballots.certificates == (old ballots).certificates
      and ballots.certificates.size >= agreed.value.certificates
  }

  // ## The outcome

  // A result's outcome is what the terms give for its list. A casting vote decides a tie, and
  // nothing else.
  claim if (old ballots).publication is none and ballots.publication is some(publication) {
    if ballots.opening.terms is some(agreed) {
      ballots.opening.seats is some(seats)
        and match (due_outcome(ballots, agreed.value, seats), publication.casting_vote) {
          (:tied, some(:aye)) => publication.outcome == :carried
          (:tied, some(:no)) => publication.outcome == :not_carried
          (:tied, none) | (_, some(_)) => false
          (due, none) => publication.outcome == due
        }
    } else {
      publication.outcome is none and publication.casting_vote is none
    }
  }

  // Whatever the terms, nothing is carried without a quorum, or against more noes than ayes.
  claim if (old ballots).publication is none
      and ballots.publication is some(publication)
      and publication.outcome == :carried {
    ballots.opening.terms is some(agreed)
      and ballots.list.size >= agreed.value.quorum
      and (publication.totals.ayes > publication.totals.noes
        or (publication.totals.ayes == publication.totals.noes
          and publication.casting_vote == :aye))
  }

  // ## The change that these claims judge

  // A new table won't compile until it's listed here. Decide what its rules are then.
  Ballots { opening: _, remote: _, lobby: _, certificates: _, publication: _, list: _ } = ballots
  change(edit ballots, actor, now)
}

pub table explain(refusal: Refusal) -> error.Error {
  :wrong_role         => access.wrong_role()
  :unconfirmed        => error.forbidden("Your address isn't confirmed.", code: "unconfirmed")
  :window_closed      => error.conflict("The window has closed.", code: "window_closed")
  :recorded_otherwise => error.conflict("That member is recorded on another side.", code: "recorded_otherwise")
  :not_recorded       => error.new(404, "That member isn't recorded.", code: "not_recorded")
  :own_record         => error.forbidden("Another teller has to change your record.", code: "own_record")
  :window_open        => error.conflict("The window is still open.", code: "window_open")
  :published          => error.conflict("The result has been published.", code: "published")
  :no_terms           => error.conflict("The division has no terms.", code: "no_terms")
  :has_voted          => error.forbidden("You voted in this division.", code: "has_voted")
  :count_differs      => error.conflict("Those aren't the tellers' records.", code: "count_differs")
  :uncertified        => error.conflict("The count needs more certificates.", code: "uncertified")
  :tied               => error.conflict("A tie needs the chair's casting vote.", code: "tied")
  :not_tied           => error.conflict("There's no tie for a casting vote to break.", code: "not_tied")
  :voted_later        => error.conflict("A remote vote would be after that close.", code: "voted_later")
}
