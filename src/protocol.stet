// The messages on a connection. Each is a JSON object on a line of its own, and its "type" says
// which it is.
import json { Json }

pub const max_line_size = 8 << 20

// The caller's name for one of its audits.
pub type AuditName = Text where 1 <= it.size <= 200

pub type FromCaller = audit(Call) | page(Response)
pub FromCaller is Json { tag = :member("type") }

pub data Call { audit: AuditName, home: Text }

// The HTTP response that the caller got for a request.
pub data Response { request: Int, status: Int }

pub type FromServer = fetch(Fetch) | done(Done) | refused(Refused) | error(Goodbye)
pub FromServer is Json { tag = :member("type") }

pub data Fetch { request: Int, url: Text }
pub data Done { audit: AuditName, status: Int }

// An audit that wasn't started.
pub data Refused { audit: AuditName, reason: Refusal }
pub type Refusal = bad_home

// The last message on a connection that the server closes.
pub data Goodbye { reason: GoodbyeReason, detail: Text? = none }
pub type GoodbyeReason = bad_message | too_long | idle | full | shutting_down

// This is strict, so that a misspelled field doesn't go unnoticed.
pub fn decode(line: [u8]) -> FromCaller { json.decode_strict<FromCaller>(line) }

pub fn encode(message: FromServer) -> Text { json.encode(message) + "\n" }
