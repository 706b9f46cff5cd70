// Picks are fixed at kickoff, so each copy of the server reads an old match's only once. Otherwise
// every refresh of the table would read the whole season's. Scores and points aren't kept here.
import semaphore
import ./pots { Pick }

pub type Kept { by_match: Map<Int, Frozen<List<Pick>>> = Map() }

pub fn empty() -> Kept { Kept {} }

pub fn Kept.get(self, match_id: Int) -> Frozen<List<Pick>>? { @by_match.get(match_id) }

pub fn Kept.has(self, match_id: Int) -> Bool { @by_match.has(match_id) }

pub fn Kept.keep(edit self, match_id: Int, take picks: Frozen<List<Pick>>) {
  @by_match[match_id] = picks
}

// Every caller shares this, so it may only hold picks that have been revealed.
pub locked port PickCache = Kept { get, has, keep }

// Its one permit is held by the request that's adding to the cache.
pub locked port Filling = semaphore.Semaphore
