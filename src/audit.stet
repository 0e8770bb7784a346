// Holds each identifier to its terms, and keeps its score on each bus.

import ./address { CanId }
import ./candump { BusName, Entry }
import ./conduct { Conduct, Evidence, Ruling }
import ./finding { Side }
import ./frame { Data, Micros }
import ./terms { Term, Terms }

// How many frames a term has judged, and how many of those broke it.
pub data Score { term: Term, judged: Size = 0, broken: Size = 0 }

pub data Breach { side: Side, term: Term, evidence: Evidence }

pub type Audit {
  pub readonly terms: Terms,
  pub readonly tolerance: Micros,
  // Each identifier's buses are in the order of its first frames on them.
  pub readonly scores: Map<CanId, Map<BusName, List<Score>>> = Map(),
  // How many breaches `judge` has returned, by the side that sent the frame.
  pub readonly sender_faults: Size = 0,
  pub readonly receiver_faults: Size = 0,
}
  claim every id, buses in @scores {
    every _, scores in buses { @terms.get(id) == scores.map(score => score.term) }
  }
  claim @sender_faults + @receiver_faults > 0 or every _, buses in @scores {
    every _, scores in buses {
      every score in scores { score.broken == 0 }
    }
  }

pub spec fn Audit.has_breach(self) -> Bool { @sender_faults + @receiver_faults > 0 }

// For a caller's claims: whether any of its calls to `judge` has returned a breach.
pub spec fn frames_showed_breach() -> Bool {
  any Audit.judge(_, _, _) returned breaches { not breaches.is_empty() }
}

spec fn ruling_on(term: Term, conduct: Conduct, data: Data, tolerance: Micros) -> Ruling {
  opaque
  conduct.judge(term.rule, data, tolerance)
}

// Whether the frame breaks a term of the identifier that sent it.
spec fn breaks_terms(terms: Terms, tolerance: Micros, entry: Entry, conduct: Conduct?) -> Bool {
  terms.get(entry.id) is some(listed)
    and conduct is some(measured)
    and entry.content is :classic(data)
    and any term in listed { ruling_on(term, measured, data, tolerance) is :broken(_) }
}

// Whether `after` is `before` with one more frame counted.
spec fn counts(before: Score, after: Score, ruling: Ruling) -> Bool {
  after.term == before.term
    and after.judged == before.judged + (if ruling is :unjudged { 0 } else { 1 })
    and after.broken == before.broken + (if ruling is :broken(_) { 1 } else { 0 })
}

// Whether the breach blames the side that sent the frame, for something that the frame did.
spec fn is_deserved(breach: Breach, conduct: Conduct, data: Data, tolerance: Micros) -> Bool {
  ruling_on(breach.term, conduct, data, tolerance) == :broken(breach.evidence)
    and (breach.side is :receiver) == (data is [0x30..=0x3F, ..])
}

pub fn Audit.new(take terms: Terms, tolerance: Micros) -> Audit {
  claim identical(result.terms, terms) and result.tolerance == tolerance
  claim result.scores.is_empty() and not result.has_breach()

  Audit { terms, tolerance }
}

// Judges a checked frame. Returns only its identifier's first breach of each term on its bus.
pub inline fn Audit.judge(edit self, entry: Entry, conduct: Conduct?) -> List<Breach> {
  spec before = old self
  claim identical(@terms, before.terms) and @tolerance == before.tolerance

  // A side is only blamed for a term of its own.
  claim every breach in result {
    @terms.get(entry.id) is some(own)
      and own.has(breach.term)
      and conduct is some(judged)
      and entry.content is :classic(bytes)
      and is_deserved(breach, judged, bytes, @tolerance)
  }

  // A breach is only left out if an earlier one was returned.
  claim @has_breach() == (before.has_breach() or breaks_terms(@terms, @tolerance, entry, conduct))
  claim @has_breach() == (before.has_breach() or not result.is_empty())

  claim every id: CanId {
    @scores.has(id) == (before.scores.has(id) or (id == entry.id and @terms.has(id)))
  }

  listed = @terms.get(entry.id) else return []
  edit buses = @scores.get_or_insert(entry.id, Map())
  edit scores = buses.get_or_insert_by(entry.bus, () => listed.map(term => Score { term }))
  measured = conduct else return []
  :classic(data) = entry.content else panic("a CAN FD frame is never checked")
  breaches = count_frame(edit scores, measured, data, @tolerance)
  if frame.is_reply(data) {
    @receiver_faults += breaches.size
  } else {
    @sender_faults += breaches.size
  }

  breaches
}

fn count_frame(
  edit scores: List<Score>,
  conduct: Conduct,
  data: Data,
  tolerance: Micros,
) -> List<Breach> {
  spec before = old scores
  claim scores.size == before.size and every index, score in before {
    counts(score, scores[index], ruling_on(score.term, conduct, data, tolerance))
  }

  // Just the first breaches are returned, in the order of their terms.
  claim every breach in result { is_deserved(breach, conduct, data, tolerance) }
  claim result.map(breach => breach.term)
    == before
      .filter(score => {
        score.broken == 0 and ruling_on(score.term, conduct, data, tolerance) is :broken(_)
      })
      .map(score => score.term)

  var breaches = List<Breach>()
  for edit score in scores {
    if score.add(conduct, data, tolerance) is some(breach) { breaches.push(breach) }
  }

  breaches
}

fn Score.add(edit self, conduct: Conduct, data: Data, tolerance: Micros) -> Breach? {
  spec due = ruling_on(old @term, conduct, data, tolerance)
  claim counts(old self, self, due)
  claim (result is not none) == (old @broken == 0 and due is :broken(_))
  claim if result is some(breach) {
    breach.term == @term and is_deserved(breach, conduct, data, tolerance)
  }

  ruling = conduct.judge(@term.rule, data, tolerance)
  if ruling is not :unjudged { @judged += 1 }
  :broken(evidence) = ruling else return none
  @broken += 1
  if @broken > 1 { return none }
  Breach { side: if frame.is_reply(data) { :receiver } else { :sender }, term: @term, evidence }
}

// Whether some identifier with terms has sent no checked frame.
pub fn Audit.has_unchecked_terms(self) -> Bool { @terms.any((id, _) => not @scores.has(id)) }
