// Holds each identifier to its terms, and keeps its score on each bus.

import ./address { CanId }
import ./candump { BusName, Entry }
import ./conduct { Conduct, Evidence }
import ./finding { Side }
import ./frame { Data, Micros }
import ./terms { Term, Terms }

// How many frames a term has judged, and how many of those broke it.
pub data Score { term: Term, judged: Size = 0, broken: Size = 0 }

pub data Breach { side: Side, term: Term, evidence: Evidence }

pub type Audit {
  pub readonly terms: Terms,
  tolerance: Micros,
  // Each identifier's buses are in the order of its first frames on them.
  pub readonly scores: Map<CanId, Map<BusName, List<Score>>> = Map(),
}

pub fn Audit.new(take terms: Terms, tolerance: Micros) -> Audit { Audit { terms, tolerance } }

// Judges a checked frame. Returns only its identifier's first breach of each term on its bus.
pub inline fn Audit.judge(edit self, entry: Entry, conduct: Conduct?) -> List<Breach> {
  listed = @terms.get(entry.id) else return []
  edit buses = @scores.get_or_insert(entry.id, Map())
  edit scores = buses.get_or_insert_by(entry.bus, () => listed.map(term => Score { term }))
  measured = conduct else return []
  :classic(data) = entry.content else panic("a CAN FD frame is never checked")

  var breaches = List<Breach>()
  for edit score in scores {
    if score.add(measured, data, @tolerance) is some(breach) { breaches.push(breach) }
  }

  breaches
}

fn Score.add(edit self, conduct: Conduct, data: Data, tolerance: Micros) -> Breach? {
  ruling = conduct.judge(@term.rule, data, tolerance)
  if ruling is not :unjudged { @judged += 1 }
  :broken(evidence) = ruling else return none
  @broken += 1
  if @broken > 1 { return none }
  Breach { side: if frame.is_reply(data) { :receiver } else { :sender }, term: @term, evidence }
}

// Whether some identifier with terms has sent no checked frame.
pub fn Audit.has_unchecked_terms(self) -> Bool { @terms.any((id, _) => not @scores.has(id)) }
