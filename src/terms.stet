// The terms on which a division is decided, and the outcome that they give.
import json { Json }
import sql { Row }

pub type Majority = simple | two_thirds | absolute
pub Majority is Json

pub type Quorum = Int where 0 <= it <= 10_000
pub type CertificatesNeeded = Int where 0 <= it <= 4

pub data Terms { majority: Majority, quorum: Quorum, certificates: CertificatesNeeded }
pub Terms is Json

// A count may be `tied`, but a published result never is.
pub type Outcome = carried | not_carried | no_quorum | tied
pub Outcome is Json
pub Outcome is Row

pub type CastingVote = aye | no
pub CastingVote is Json
pub CastingVote is Row

// `names` is the size of the list, so it includes the abstentions.
pub fn Terms.outcome(self, seats: Int, names: Int, ayes: Int, noes: Int) -> Outcome {
  if names < @quorum { return :no_quorum }
  if @majority == :simple and ayes == noes { return :tied }

  is_carried = match @majority {
    :simple => ayes > noes
    :two_thirds => ayes >= 1 and ayes >= 2 * noes
    :absolute => ayes > noes and 2 * ayes > seats
  }

  if is_carried { :carried } else { :not_carried }
}

// A member who comes to vote aye can never lose a question that would have been carried.
pub proof fn an_aye_never_hurts(terms: Terms, seats: Size, names: Size, ayes: Size, noes: Size) {
  claim if terms.outcome(seats, names, ayes, noes) == :carried {
    terms.outcome(seats, names + 1, ayes + 1, noes) == :carried
  }
}
