// The messages on a connection. Each is a JSON object on a line of its own, and its "type" says
// which it is.
import json { Json }
import ./answer { Failure, Reason, is_failing }
import ./audit { Finding, Outcome }
import ./parts { Part, Parts }

pub const max_line_size = 8 << 20

// The caller's name for one of its audits.
pub type AuditName = Text where 1 <= it.size <= 200

pub type FromCaller = audit(Call) | cancel(Cancel) | page(Response) | failed(NoResponse)
pub FromCaller is Json { tag = :member("type") }

// The budget's ranges are checked later, so that a wrong one refuses just this audit.
pub data Call {
  audit: AuditName,
  home: Text,
  site: Text? = none,
  fresh: Bool = false,
  assets: Bool = false,
  max_pages: Int = 5000,
  max_clicks: Int = 20,
  max_seconds: Int = 3600,
  parts: List<Part> = [],
}

pub data Cancel { audit: AuditName }

pub type Status = Int where 100 <= it <= 999

// The HTTP response that the caller got for a request.
pub data Response { request: Int, status: Status, location: Text? = none, html: Text? = none }
pub data NoResponse { request: Int, reason: Failure }

pub table request_answered_by(message: FromCaller) -> Int? {
  :page(response)         => response.request
  :failed(failure)        => failure.request
  :audit(_) or :cancel(_) => none
}

pub type FromServer =
  | fetch(Fetch)
  | expired(Expired)
  | broken(Report)
  | unchecked(Report)
  | done(Done)
  | refused(Refused)
  | error(Goodbye)

pub FromServer is Json { tag = :member("type") }

pub data Fetch { request: Int, url: Text }

// The server has stopped waiting for this request.
pub data Expired { request: Int }

pub data Report {
  audit: AuditName,
  page: Text,
  href: Text,
  reason: Reason,
  status: Int?,
  trail: List<Text>,
  path: List<Text>,
}

// `reason` and `status` say what was wrong with the home page.
pub data Done {
  audit: AuditName,
  outcome: Outcome,
  reason: Reason?,
  status: Int?,
  pages: Int,
  site_pages: Int,
  broken: Int,
  unchecked: Int,
  parts: List<PartCounts>?,
}

pub data PartCounts { pattern: Text, pages: Int, skipped: Int }
pub PartCounts is Json { pattern as "match" }

// An audit that wasn't started.
pub data Refused { audit: AuditName, reason: Refusal }
pub type Refusal = bad_home | bad_site | bad_budget | bad_parts | name_in_use | too_many_audits

// The last message on a connection that the server closes.
pub data Goodbye { reason: GoodbyeReason, detail: Text? = none }
pub type GoodbyeReason = bad_message | too_long | idle | full | shutting_down

pub fn report(audit: AuditName, take finding: Finding) -> FromServer {
  claim if old finding.problem.reason is :timeout { result is :unchecked(_) }
  claim (result is :broken(_)) == is_failing(old finding.problem.reason)
  claim result is :broken(sent) | :unchecked(sent)
    and sent.audit == audit
    and sent.page == old finding.page
    and sent.href == old finding.href
    and sent.reason == old finding.problem.reason
    and sent.trail == old finding.trail
    and sent.path == old finding.path

  Finding { page, href, trail, problem, path } = take finding
  body = Report { audit, page, href, reason: problem.reason, status: problem.status, trail, path }
  if problem.reason.is_broken { :broken(body) } else { :unchecked(body) }
}

// It's none for an audit without parts.
pub fn counts_of(parts: Parts) -> List<PartCounts>? {
  if parts.list.is_empty() { return none }
  List.filled_by(parts.list.size, at => PartCounts {
    pattern: parts.list[at].pattern,
    pages: parts.tallies[at].pages,
    skipped: parts.tallies[at].skipped,
  })
}

// This is strict, so that a misspelled field doesn't go unnoticed.
pub fn decode(line: [u8]) -> FromCaller {
  // A page's only texts are what the caller found on the web, so there half a surrogate pair reads
  // as U+FFFD. `parse` refuses everything else that `make_strict` would mend.
  if json.has_lone_surrogate(line) and json.parse(line).at("type").as_text() == "page" {
    return json.decode_strict<FromCaller>(json.make_strict(line, :null))
  }

  json.decode_strict<FromCaller>(line)
}

pub fn encode(message: FromServer) -> Text { json.encode(message) + "\n" }
