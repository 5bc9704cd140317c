// Judges a visit for a test, and reads its report.
import ../findings { Issue, Verdict }
import ./samples { ines }
import ../traveller { Traveller }
import ../venue { Venue }
import ../visit { Report, usual_stops }
import ../wording

pub fn judged(venue: Venue, her: Traveller = ines(), stops: [Text] = usual_stops) -> Report {
  visit.judge(her, venue, stops) catch e { panic("{e}") }
}

// A visit from the street to the table.
pub fn there_and_back(venue: Venue, her: Traveller = ines()) -> Report {
  judged(venue, her, ["street", "table"])
}

pub fn verdicts(report: Report) -> List<Verdict> { report.legs.map(leg => leg.verdict) }

pub fn issues(report: Report, verdict: Verdict) -> List<(Text, Issue)> {
  report.findings(verdict).map(finding => (finding.at, finding.issue))
}

// What she's told under one heading, in the report's order.
pub fn said(report: Report, verdict: Verdict) -> List<Text> {
  report.findings(verdict).map(wording.sentence)
}

// All that she's told, in the order of the alphabet.
pub fn all_said(report: Report) -> List<Text> {
  Verdict.all.flat_map(verdict => said(report, verdict)).sorted()
}
