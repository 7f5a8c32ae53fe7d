// The terms on which a division is decided.
import json { Json }

pub type Majority = simple | two_thirds | absolute
pub Majority is Json

pub type Quorum = Int where 0 <= it <= 10_000
pub type CertificatesNeeded = Int where 0 <= it <= 4

pub data Terms { majority: Majority, quorum: Quorum, certificates: CertificatesNeeded }
pub Terms is Json
