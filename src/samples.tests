// What the tests of the count, the swing and the projection share. Precincts with the same number
// are in the same area.
import ./count { Precinct, Votes }
import ./swing { Field, PreviousPrecinct }

pub const two_parties = Field { standing: 2, all: 2 }

pub fn complete(area: Int, kind: Text, registered: Votes, votes: List<Votes>) -> Precinct {
  Precinct { area: :changed(area), kind, registered, votes, is_complete: true }
}

pub fn counting(area: Int, kind: Text, registered: Votes, votes: List<Votes>) -> Precinct {
  Precinct { area: :changed(area), kind, registered, votes, is_complete: false }
}

pub fn earlier(area: Int, votes: List<Votes>) -> PreviousPrecinct {
  PreviousPrecinct { area: :changed(area), votes }
}
