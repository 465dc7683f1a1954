// What a caller's answer says about an address, and what can be wrong with a link.
import json { Json }
import ./address { Address }
import ./page { Page }

// A link is broken only if a visitor would be let down by it. Anything in doubt is unchecked.
pub table Reason      | is_broken: Bool {
  http_error          | true
  unreachable         | true
  bad_address         | true
  bad_redirect        | true
  redirect_loop       | true
  too_many_redirects  | true
  missing_section     | true
  timeout             | false
  unclear_status      | false
  declined            | false
  unsupported_address | false
  unknown_section     | false
  out_of_pages        | false
  out_of_time         | false
  out_of_memory       | false
}

pub Reason is Json

// `status` is the HTTP status that showed it, if one did.
pub data Problem { reason: Reason, status: Int? = none }

pub type Answer =
  | page(Frozen<Page>)
  | file  // It exists, but isn't HTML.
  | redirect(Address)
  | problem(Problem)

pub spec fn is_timeout(answer: Answer) -> Bool {
  answer is :problem(problem) and problem.reason is :timeout
}

// README.md's reasons for calling a link broken. Claims use this list, and so check the table
// above.
pub spec fn is_failing(reason: Reason) -> Bool {
  reason is :http_error | :unreachable | :bad_address | :bad_redirect | :redirect_loop
    | :too_many_redirects | :missing_section
}

pub spec fn is_failure(answer: Answer) -> Bool {
  answer is :problem(problem) and is_failing(problem.reason)
}

// Whether this only says that an audit had to do without the real answer.
pub spec fn is_stand_in(answer: Answer) -> Bool {
  answer is :problem(problem) and problem.reason is :out_of_pages | :out_of_time | :out_of_memory
}

// Why a caller got no HTTP response.
pub type Failure = timeout | unreachable | declined

pub fn of_failure(failure: Failure) -> Answer {
  claim if failure is :timeout { is_timeout(result) }
  claim is_failure(result) == (failure is :unreachable)

  reason: Reason = match failure {
    :timeout => :timeout
    :unreachable => :unreachable
    :declined => :declined
  }

  :problem(Problem { reason })
}

pub fn of_response(url: Str, status: Int, location: Text?, html: Text?) -> Answer {
  claim if status == 408 or status == 504 { is_timeout(result) }

  // Only a clear error, or a redirect to no valid address, counts against a link.
  spec is_error = 400 <= status <= 500 and status is not 401 | 403 | 407 | 408 | 429
  spec is_redirect = status is 301 | 302 | 303 | 307 | 308
  claim is_failure(result)
    == (is_error
      or (is_redirect
        and (location is not some(target) or address.resolve(url, target) is :malformed)))

  // A page and a redirect are what the caller sent.
  claim if result is :page(found) {
    200 <= status <= 299
      and html is some(source)
      and identical(found.value, page.parse(url, source))
  }

  claim if result is :redirect(next) {
    is_redirect and location is some(target) and address.resolve(url, target) == :web(next)
  }

  match status {
    200..=299 => if html is some(source) {
      :page(Frozen.of(page.parse(url, source)))
    } else {
      :file
    }
    301 | 302 | 303 | 307 | 308 => of_redirect(url, status, location)
    else => :problem(Problem { reason: reason_for(status), status })
  }
}

fn of_redirect(url: Str, status: Int, location: Text?) -> Answer {
  target = location else return :problem(Problem { reason: :bad_redirect, status })
  match address.resolve(url, target) {
    :web(next) => :redirect(next)
    :malformed => :problem(Problem { reason: :bad_redirect, status })
    :not_web | :local_file | :unsupported =>
      :problem(Problem { reason: :unsupported_address, status })
  }
}

// A page that needs a sign-in, turns robots away or is busy for now may well work for a visitor.
table reason_for(status: Int) -> Reason {
  408 or 504               => :timeout
  401 or 403 or 407 or 429 => :unclear_status
  400..=500                => :http_error
  else                     => :unclear_status
}
