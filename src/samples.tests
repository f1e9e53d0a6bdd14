// Precincts for tests. Those with the same number are in the same area.
import ./count { Precinct, Votes }
import ./swing { PreviousPrecinct }

pub fn complete(area: Int, kind: Text, registered: Votes, votes: List<Votes>) -> Precinct {
  Precinct { area: :changed(area), kind, registered, votes, is_complete: true }
}

pub fn counting(area: Int, kind: Text, registered: Votes, votes: List<Votes>) -> Precinct {
  Precinct { area: :changed(area), kind, registered, votes, is_complete: false }
}

pub fn earlier(area: Int, votes: List<Votes>) -> PreviousPrecinct {
  PreviousPrecinct { area: :changed(area), votes }
}
