# Link audits by callback

This is a TCP server that finds the broken links on a web site. It's meant for a university's web office, which checks dozens of departments' sites that all link to one another.

The server never fetches a page itself. You call it with a site's home page, and it asks you for each page that it needs. It finds the links, follows redirects and checks that named sections exist. It reports each broken link as soon as it's found, with the shortest known click path from the home page. Audits that run at the same time share their pages, even across connections, so each page is requested once.

## Run an audit
Build the server and start it:

    stet build
    tmp/main --listen 127.0.0.1:7400

Then play the caller from bash, in another terminal. Paste these lines together, since a request expires after 30 seconds.

    exec 3<>/dev/tcp/127.0.0.1/7400
    echo '{"type":"audit","audit":"art","home":"https://uni.edu/art/"}' >&3
    head -n 1 <&3
    echo '{"type":"page","request":1,"status":200,"html":"<a href=../law/#fees>Fees</a>"}' >&3
    head -n 1 <&3
    echo '{"type":"page","request":2,"status":200,"html":"<h2 id=costs>Costs</h2>"}' >&3
    head -n 2 <&3

That prints:

    {"type":"fetch","request":1,"url":"https://uni.edu/art/"}
    {"type":"fetch","request":2,"url":"https://uni.edu/law/"}
    {"type":"broken","audit":"art","page":"https://uni.edu/art/","href":"../law/#fees","reason":"missing_section","trail":["https://uni.edu/law/"],"path":["https://uni.edu/art/"]}
    {"type":"done","audit":"art","outcome":"complete","pages":2,"site_pages":1,"broken":1,"unchecked":0}

The first line that you sent called an audit named `art`. The server asked for its home page, and then for the page that the home page links to. That page has no section called `fees`, so the link was reported as broken, and `done` ended the audit. A real caller does the same in a loop: it answers each `fetch` with what it got from the web, and keeps the reports.

The server has three other options:

| Option | Default | What it limits |
|-|-|-|
| `--per-host N` | 4 | requests outstanding for one host, over all callers |
| `--per-caller N` | 32 | requests outstanding on one connection |
| `--timeout TIME` | 30s | how long a caller has to answer a request, not counting time that the server keeps it from writing |

There's no sign-in, so listen only where every caller is trusted. Nothing is saved. `STET_MEMORY=4G` limits the server's memory, and 40 callers that all need the same 80,000 pages at once take about 2 GB.

## What an audit checks
**A link** is the `href` of an `<a>` or an `<area>`, the `src` of a `<frame>`, or the address in a `<meta http-equiv="refresh">`. Each is one click, and a report's `href` is just the address, as it's written.

**The site** is the pages whose links are checked. Other pages are only checked for being there, and for their sections. It's the folder that `home` heads, which is /art/ for /art, /art/ and /art/index.html, and likewise the folder that `home` redirects to. If that's wrong, as for a home at /art/welcome or /art/index.phtml, give the folder's URL as `site`. In a folder's name, the case of an escape's hex digits doesn't matter, and an escaped ASCII letter, digit, `-`, `.`, `_` or `~` is that character, but `%2F` isn't a slash. To add pages to the site or take them out, use parts.

**A budget** keeps an audit from going on for ever, as it might in a calendar. A call can set each of these:

| Budget | Default | At most | What it limits |
|-|-|-|-|
| `max_pages` | 5,000 | 100,000 | URLs that the audit needs, including redirects, assets, other sites' pages and shared answers |
| `max_clicks` | 20 | 100 | how far from home it goes. A page that far away is checked, but its links and assets aren't. |
| `max_seconds` | 3,600 | 86,400 | how long it waits for pages. It then reports the links still open as unchecked. |

**A link is `broken`** if it would let a visitor down, and the report gives one of these reasons:

| Reason | Meaning |
|-|-|
| `http_error` | A status from 400 to 500, apart from those in the next table |
| `unreachable` | The caller said so |
| `missing_section` | The page has no such `id` or `<a name>` |
| `redirect_loop`, `too_many_redirects`, `bad_redirect` | A redirect comes back on itself, is the 21st, or has no usable Location |
| `bad_address` | The href isn't a valid address, or names `file:` or a drive such as `C:\` |

**A link is `unchecked`** if the audit couldn't tell whether it works:

| Reason | Meaning |
|-|-|
| `timeout` | The caller said so or didn't answer, or the status was 408 or 504 |
| `unclear_status` | 401, 403, 407, 429, or any other that's no success, redirect or clear error, such as 503 |
| `declined` | The caller said so |
| `unknown_section` | A fragment of a file that isn't HTML, or one for scripts, such as `#/map` |
| `unsupported_address` | An address with another scheme, such as `ftp:` or `htp:`, one over 8 KiB or with a host that isn't ASCII, or a redirect off the web |
| `out_of_pages`, `out_of_time`, `out_of_memory` | The audit couldn't get that far |

Links to `mailto:`, `tel:`, `sms:`, `javascript:` and `data:` are passed over without a report.

**An audit's outcome** is `complete` if every link on the site's pages that could be read has been tried, or skipped by a part. Otherwise it's `out_of_pages`, `out_of_clicks`, `out_of_time`, `out_of_memory` (the server's), `canceled` or `no_home`. With `no_home`, `reason` says what was wrong with the home page, and is left out if that just isn't HTML.

**A low `site_pages`** means that the site was hardly entered, so `complete` with nothing broken doesn't show that its links work. Its home may redirect to a sign-in page, or have a menu that only a script makes. Or its pages may be outside the site: under `www.` when the home isn't, under /Art/ when the home is /art/, on the host that a refresh or a frame leads to, or beside a home such as /art/welcome with no `site` given.

## The protocol
Each message is a JSON object on one line of UTF-8, and `type` says which it is. A caller's line may have 8 MiB. A caller can run 256 audits at once, and answer requests in any order. A `?` marks a field that may be left out.

| The caller sends | Fields | Meaning |
|-|-|-|
| `audit` | `audit`, `home`, `site?`, `fresh?`, `assets?`, `max_pages?`, `max_clicks?`, `max_seconds?`, `parts?` | Starts an audit. `audit` is your name for it, of 1 to 200 bytes. |
| `page` | `request`, `status`, `location?`, `html?` | The HTTP response to a `fetch`. Don't follow redirects, but pass on the Location header. Include `html` only if the body is HTML. In either, half of a surrogate pair reads as U+FFFD. |
| `failed` | `request`, `reason` | There's no response. The reason is `timeout`, `unreachable` (no such host, a refused connection, a bad certificate) or `declined` (robots.txt, too large to send, trouble at your own end). |
| `cancel` | `audit` | Ends an audit at once. |

| The server sends | Fields | Meaning |
|-|-|-|
| `fetch` | `request`, `url` | Answer it even if your audit has since ended, as another may need it. |
| `expired` | `request` | The answer took too long, and counts as a timeout. Stop fetching, since the host's next request may now go out. |
| `broken`, `unchecked` | `audit`, `page`, `href`, `reason`, `status?`, `trail`, `path` | `page` has a link or an asset written as `href`. `trail` is the URL that it names, and then each redirect's target. `path` is the pages from home to `page`. |
| `done` | `audit`, `outcome`, `reason?`, `status?`, `pages`, `site_pages`, `broken`, `unchecked`, `parts?` | The audit's last message, with its counts. `pages` is the URLs that it needed, and `site_pages` the pages whose links it checked. |
| `refused` | `audit`, `reason` | The call started nothing: `bad_home`, `bad_site`, `bad_budget`, `bad_parts`, `name_in_use` or `too_many_audits`. |
| `error` | `reason`, `detail?` | The connection closes: `bad_message`, `too_long`, `idle`, `full` or `shutting_down`. |

**A caller that pauses in reading** gets no new requests once its socket is full, and others may fetch those pages meanwhile. The requests that it has been sent expire as usual. The others don't expire, and go out when it reads again. A caller that stays paused for a minute is dropped.

## Checking a repair
To check a repair, call with `"fresh":true`. A plain audit may be given the page as another running audit got it, however long ago. A fresh one uses no answer, not even a timeout, whose request went out before its call. If such a request is still outstanding, the new one goes out when that has ended. Other audits keep the answers that they have, and those that come to the page later get the newest.

## Pictures, stylesheets and scripts
To find missing pictures, stylesheets and scripts, call with `"assets":true`. The audit then also checks the *assets* of each page whose links it checks: the `src` of an `<img>`, an HTML `<image>` or a `<script>`, and the `href` of a `<link>` whose `rel` has the word `stylesheet`, in any case. A blank address isn't an asset, and nor is anything in a `<template>`.

An asset is resolved, requested, judged, reported and counted just as a link is, so what's said here of links goes for assets too. There are two exceptions: an asset doesn't count as a click, and one that comes before the page's `<base>` starts from the page's own URL. An address is reported once for each page, whichever elements have it.

## Parts
An audit's `parts` leave out, ration or take in parts of the web. There may be up to 100. A URL is in the first that matches it, and only that one, so a part with nothing but a `match` is an exception to later ones. The home address, and each URL that it redirects to, are in no part.

| A part's field | Meaning |
|-|-|
| `match` | Has to fit the whole URL as a `fetch` gives it, query included. A leading `http://` or `https://` is ignored on both. `*` stands for any run of characters, even none, and every other character for itself, in the same case. |
| `max_pages?` | How many of its URLs the audit may need, from 0 to 100,000. They go to the first that it comes to, counting redirects and shared answers, and come out of its own `max_pages` too. |
| `links?` | Whether its pages are in the site, by the URL where their redirects end. If it's left out, the site's folder decides. Either way, a page is only reached by links. |

| To | `parts` |
|-|-|
| Ration a calendar | `[{"match":"uni.edu/art/cal?*","max_pages":50}]` |
| Check only a site's internal links | `[{"match":"uni.edu/art/*"},{"match":"*","max_pages":0}]` |
| Recheck a single page | `[{"match":"*","links":false}]`, with that page as `home`, and `"fresh":true` |
| Take in the same folder under `www.` | `[{"match":"www.uni.edu/art/*","links":true}]` |

**A link is skipped** if it needs a further URL of a full part, directly or after redirects. It gets no report, even if another audit has the answer or this one has run out of pages, time or memory, and the audit can still be `complete`. A link to a URL that the audit already needs is checked as usual.

If the call has any parts, its `done` lists them in order, as in `"parts":[{"match":"uni.edu/art/cal?*","pages":50,"skipped":12}]`. `pages` is how many of the part's URLs the audit needed. `skipped` is the links that it stopped, once for each page and href, and they aren't counted in `broken` or `unchecked`.

A call is refused as `bad_parts`, if no other refusal applies, when it has over 100 parts or a `max_pages` out of range. So is one with a `match` that, apart from its scheme, is empty, is over 500 bytes, starts with `/`, or has a space, a `#` or anything but printable ASCII.

## Limits
**Broken links that can be missed**
- A home is only taken for a page in its folder if its name ends in `.htm`, `.html`, `.shtml`, `.xhtml`, `.php`, `.asp`, `.aspx`, `.jsp`, `.cfm` or `.cgi`, in any case. With any other ending, such as `.phtml`, `.pl` or `.do`, give `site`, or only the home page's links are checked.
- `www.` makes a different host, and so a different site, unless a part takes it in.
- XHTML is read as HTML, so `<script .../>` hides what follows it.
- A link to a page outside the site passes, even if that page only refreshes to a missing one.
- One timeout, 429 or 503 is final for that audit. The page isn't tried again, and the links to it are unchecked.
- Even with `assets`, other kinds of `<link>`, `srcset`, iframes, video, the addresses inside a stylesheet and an SVG's `xlink:href` aren't checked.
- An asset is only checked for being there, so a picture's address that answers with a page of HTML passes.
- An address that's written twice on a page is checked once: as the link if it's also a link, and otherwise where it first appears. So if it's on both sides of a `<base>`, only one of its two URLs is checked.
- An `<svg>` or `<math>` that isn't closed ends with the element around it, as in a browser. But no tree is built, so elements that a browser adds, closes or reopens by itself aren't followed, as with the `<b>` in `<p><b></p><svg></b>`, or HTML that's left open in a `<foreignObject>`. Where such HTML decides whether a picture has ended, an `<a>` in a script's text can be taken for a link, or later links be missed.

**Working links that can be called broken**
- A link to a section is called broken if its page redirects to a sign-in page, since that one doesn't have the section.
- An audit doesn't keep cookies, run scripts or read a page's character set. So a redirect loop that a cookie would end, and a section that a script adds, are called broken. A query's accented letters are sent as UTF-8, where a browser would use an older page's own encoding.
- A redirect with no Location is broken, though a browser shows its body.

**Callers**
- A caller must keep its sending side open until `done`. If it closes that, it can lose reports and its `done`.
- All callers are trusted alike, and a page that one fetched is used in the others' audits. Links can name private addresses such as `localhost`, and it's for the caller to decline those.
- One caller's failure counts for all. A `declined` or an expired request is shared like any answer, so a caller that's stuck can end another's audit as `no_home`.

**Memory**
- Pages that don't fit in memory end the audits that need them, and leave the connection open. But the lines that are arriving need room too, at up to four times their size, so a `STET_MEMORY` that's too small for those can still lose a connection.
- A page's asset addresses take memory even if no audit has `assets`, since one that does may come to share the page. Each takes about as much as a link, and a `data:` address isn't kept.

## What's proved
The proofs cover the code that decides what to request and what to report, given a call and the pages' links. The jobs around that code are listed under "What's only tested".

**Requests**
- A page is never requested while a request for it is outstanding on any connection. A request ends when it's answered or expires, when its caller leaves, when the server has no room for the page, or when it's taken back.
- Each audit that was waiting for an answer uses it, and the page isn't requested again while any audit that uses it is running. The exception to both is a fresh audit that was called after the request went out.
- A fresh audit is never given an answer, or a failure, whose request went out before the server took up its call.
- The requests that are outstanding for one host, over all callers, never exceed its limit.
- When one URL stops waiting for its host, or its request ends, no other URL there is dropped.
- Each of these requests is put in its caller's output as one `fetch`, and there are no others. An answer is filed under the URL of its request.
- One audit's lack of pages, time or memory is never shared with others as a page's answer.

**Budgets**
- An audit never needs more URLs than its `max_pages`, never needs one twice, and needs none once it has been stopped.
- Each URL that it needs is counted against that URL's part, even after redirects, and no part's count exceeds its `max_pages`. The URLs that the home address leads to are in no part.
- It only needs a URL that its home address leads to, or that a link leads to from a page whose links it checks. Assets count as links here only if it has `assets`, whoever shares its pages.
- It only checks links and assets on pages that are fewer than `max_clicks` from home.
- Following a link's redirects always ends, after 20 at most.

**Reports,** going by the answers that the audit was given
- A report's `href` is one of the links that were found on its `page`, or with `assets`, one of its links or assets. Its `trail` starts at the address that the href names there, and each step is a redirect.
- A report says `broken` just if that address is invalid or a local file's, or ends in a clear error, an unreachable host, a bad redirect, a missing section, a loop or a 21st redirect.
- A caller's `timeout`, a 408 and a 504 count as timeouts. A report whose trail ends in one says `unchecked`, with the reason `timeout`.
- A report's `path` starts where home leads and ends at `page`. Each page in it has a link to the next, and an asset doesn't count as one. No path through the site's known pages is shorter.
- Skipping a link doesn't change what the audit knows of any URL.

**Outcomes,** going by those answers too, where a page that the audit gave up on counts as answered
- An audit that ends as `complete` has covered every page of the site that can be reached from home. Each link there, and with `assets` each asset, has been reported if it's broken or has timed out, unless a full part has counted it as skipped.
- An audit never ends as `no_home` if its home address leads to a page of HTML.

## What's checked at run time
The proofs rely on these checks, each of which would close one connection if a bug broke it.
- Only a request that's outstanding on a connection is settled there, and it has a record of when it went out. Only one that the connection has is taken back.
- The first URL in a library's queue is in that queue, and the one whose turn has come at a host is still waiting there.
- An audit takes up its home page once, and a link that it's about to report hasn't turned out to work.

## What's only tested
Whatever isn't listed above is only tested. **That includes the rule that an audit which runs out of time or memory isn't called `complete`.**

The proofs take these things for granted:
- A call's fields and the server's options reach the proved code, each audit's needs and its end reach the state that connections share, each answer reaches the audits that need it, and reports and `done` reach the caller.
- A response with HTML is taken for a page, and one with a good Location for a redirect.
- A page's links, assets and sections are found, an href is resolved, a fragment is matched to a section, and a host's name is read from its URL.
- Each URL is placed in the right site and part, and links are only checked on the site's pages.
- Things get done, and on time. A page is requested in the end, an audit ends and stops at `max_seconds`, and a request expires just when its caller is late.

They also leave out these rules:
- A caller never has more requests than its limit, callers take turns at a host, and a request is only taken back if it couldn't be sent.
- An audit reuses the answers of those that ran beside it and have ended. A plain audit waits for a newer answer that's on its way.
- A URL that one audit skips is still checked for another.
- A report has the right `reason` and `status`, other than for a timeout. Unchecked links other than timeouts are reported, and no link is reported or counted twice.
- The counts in `done` are right, and an audit doesn't say `out_of_pages`, `out_of_clicks` or the like without cause.

`stet test --scripts` runs the tests, and these are the main ones:
- In src/session.tests, several callers audit random webs in random orders. Audits are fresh or plain, have parts or none, check assets or don't, start at any time, run out of time, and are canceled or disconnected. Callers pause in reading, requests expire, homes redirect and pages change. Each request, report and outcome is compared with a plain model, and no request may wait unless a limit holds it back.
- test/browser.sh has the built server audit about 100,000 generated links and fragments, and compares them with Node's URL parser, which follows the browsers' standard. It's skipped on a machine without `nodejs`.
- Every pattern of up to six stars and letters, with two letters to choose from, is compared with a plain search.
- src/scenes/ runs the real server on a simulated network, with a file for each subject. There the server is also frozen, and callers stop reading, at random points.
- test/run.stet runs the built server with 40 departments, the largest budget and ration, costly patterns, the longest line, half a million pictures on a page, and too little memory for many small pages or a few huge ones. It also has an audit share a million links that it won't check, in a small server.
- test/timing.stet has callers answer the built server while 200 audits keep it busy, and while another has 100,000 reports that it isn't reading.

## The code
- **address**, **authority**, **page**, **nesting**, **refresh**, **answer** and **trace** judge one link, and **site**, **pattern**, **parts**, **clicks** and **audit** crawl one site. None of them waits or does any input or output. **audit_terms** and **audit_lemmas** are for the audit's proofs.
- **exchange** is the state that connections share, with **answer_store** for the answers, **hosts**, **host** and **rota** for the hosts' lines, **inboxes** for what each caller is to collect, and **upkeep** to clear it up. **exchange_terms** is for its proofs, and **key_queue** wraps a library's queue for the proofs.
- **session** has one caller's audits and requests. **audit_run** gives one audit its turns and checks its memory, **timers** says when requests expire, and **output** holds what's yet to be sent.
- **protocol** has the messages, and **connection** reads and writes them.
