# Reviews

## 2027-01-09, of dd73c56
Two bugs, both seen in the built server. Paths are on https://uni.edu.

### Bugs
**1. While the server is busy, pages that were answered at once are called timeouts.**

Input, on one connection, with `--timeout 5s`:
1. Audit /art/, a site of 4,000 pages that each link to 300 of the others. Nothing is broken. Answer every request but the last.
2. Call 200 more audits of /art/, which share those pages, and then answer the last request.
3. Three seconds later, call 32 audits whose homes are https://o0.edu/ to https://o31.edu/. Answer each `fetch` at once, with status 200 and 100 KB of HTML that has no links. Keep reading all the time.

Right answer: all 32 are `complete`. README.md says that `--timeout` is how long a caller has to answer, and that `timeout` means "the caller said so or didn't answer". Each answer had been written whole to the socket about 10 ms after its `fetch` was read.

What it did: five seconds later it sent `expired` for 12 of the 32 (all 32 in a second run), and those audits ended as `no_home` with the reason `timeout`. When the pages are links' targets, the links are `unchecked` as `timeout`, and the audit is `complete` without them.

It happens with the default options too, on larger pages. The caller then starts to write at once, but the server takes its bytes at only 0.5 to 2.5 MB a second:

| Audits in step 2 | Pages in step 1 | Each home page | False timeouts, of 32 |
|-|-|-|-|
| none | 4,000 | 1 MB | none, and all are done in 0.1 s |
| 200 | 4,000 | 1 MB | 13 to 17, in three runs |
| 200, each on a connection of its own | 4,000 | 1 MB | 8 |
| 40, each on a connection of its own | 10,000 | 3 MB | 7 |
| 40 | 10,000 | 2 MB | none, but they take 28 s |

So other callers' audits can do this to a caller whose own have no links to check. The runs were on four cores, up to three at a time, and a faster machine may need more audits.

**2. An audit that ends early takes away an answer that another was to share.** This one is small: it costs a request.

Input:
1. Call audit B of /b/, and leave its request unanswered.
2. Call audit A of /x/, and answer with `<p>`. A ends.
3. Call audit C of /x/. It asks again, as it should. Cancel C, or let its `max_seconds` run out, and then answer its request with `<p>`.
4. Answer /b/ with `<a href=/x/>`.

Right answer: B ends with no further request, as it does without step 3. NOTES.md says that "a plain audit uses any answer that another one used while both were running", and SPEC.md that a page needed by several running audits is requested once.

What it did: it requested /x/ a third time, for B.

### For the owner to decide
Each of these was seen, and could hurt a user. README.md or NOTES.md names all but the last.
- **A plain audit pays for pictures.** Under `STET_MEMORY=200M`, an audit without `assets` of 4,900 pages, each with 300 pictures of its own, ends as `out_of_memory` with 1,282 links unchecked. Before assets were added (1de3b97) it was `complete`, and with 200 pictures a page it still is. The ticket says that such an audit reports just what it did before.
- **A stylesheet before `<base>` is looked for in the wrong place.** With `<link rel=stylesheet href=s.css><base href=/law/>` on /art/, /law/s.css is requested and `s.css` is called broken, though /art/s.css is there. By the HTML Standard, a browser fetches that one before it reads the base.
- **A missing picture passes if its address leads to a page.** Where the site redirects what's gone to its home page, `<img src=dean.jpg>` gets no report, though the server was sent HTML for it.
- **An inline picture can spoil `complete`.** A page at `max_clicks` with only `<img src="data:,x">` gives `out_of_clicks`, though there was nothing to check.
- **A stuck caller ends another's audit** as `no_home`, when both need the same home page. The owner has accepted this, but bug 1 expires the requests of callers that aren't stuck.
- **Misnested HTML can give a link that isn't there.** `<p><b></p><svg></b><script>"<a href=q>"</script>` reports `q`. The owner has accepted this too.
- **A home page with a less common ending gives a false all-clear.** With the home /art/index.phtml, /art/index.pl or /art/home.do, the links on /art/b aren't checked, and only `site_pages` 1 shows it. README.md gives /art/welcome as its example, and doesn't say which endings count.
- **XHTML is read as HTML.** After `<script src="/m.js"/>` or `<title/>`, the rest of the page is lost, and the audit is `complete` with its broken links unreported. That's right for a page served as text/html, but not for application/xhtml+xml. README.md doesn't say which of those a caller should send as `html`.

### What else was tried, and was right
- 3,000 random webs, each with five audits on three connections, against a model written for this review. They mixed assets, `fresh`, a full part, `max_clicks`, redirects, loops, sections and timeouts. The URLs requested, the reports, the counts, the outcomes and the host's limit all agreed.
- Six real sets of HTML manuals with `assets`, against a checker built on Python's parser. The broken links and assets were the same.
- About 30 odd pages: scripts that write tags, conditional comments, CDATA in SVG, `<noscript>`, templates, unusable bases, escapes and dot segments. No browser was at hand, so they were judged by the standards.
- A line of just 8 MiB and one of a byte more, a tag with 800,000 attributes, and 480,000 pictures on a page. None took five seconds.
- A stranger's answer and cancel, a repeated call and answer, a caller that leaves, one that reads only 300 reports a second, an HTTP request, wrong types for `assets`, and shutdown while busy.

### What's called proved
In a scratch copy, these slips were all made at once, and `stet prove` still passed. README.md now leaves each to the tests.
- An audit that's stopped for time or memory keeps the outcome `complete`.
- `done` says `complete`, whatever the audit's outcome was.
- A 200 with over 1,000 bytes of HTML, or a 307 with a good Location, is taken for a file that works.
- The audit gets one page more than the call's `max_pages`.
- Links are checked on pages outside the site.
- A link with an unsupported address isn't reported.

## 2027-01-09, a second review, of a98126a
Two more bugs, both seen in the built server. The code hasn't changed since the review above, so that one's bugs and gaps are still open. Paths are on https://uni.edu.

### Bugs
**1. An audit that shares another's pages ends as `out_of_memory` while the server is under a third full.**

Input, under `STET_MEMORY=200M`. /art/ and /music/ each link to /law/0 to /law/2999, and to `gone`, which is a 404. Each /law/ page has the 400 links `<a href=/n/0>` to `<a href=/n/399>`. Those pages are outside both sites, so no audit checks their links.
1. Audit /art/, and answer every request but the one for /art/gone.
2. On another connection, audit /music/, and answer its requests.

Right answer: /music/ is `complete`, with `gone` broken. It has 3,001 links to check, and the other 3,000 pages are already there. NOTES.md ends an audit when the server is at 60% of its limit, or when queuing the links that the audit has in hand could take it to 68%. With no limit, the server does both audits in 57 MB at its peak.

What it did: /music/ ended at once as `out_of_memory`, with `broken` 0 and `unchecked` 0, in three runs of three. The peak was again 57 MB. /art/ was `complete`, and so was /music/ when it ran alone on the same server, so it's the sharing that loses the audit. With 300 links a page both are `complete`. It also happens under `1G`, at a peak of 314 MB, to a second audit of an /art/ that links to 4,900 pages of 1,500 links.

**2. A caller that pauses in reading its reports shuts others out of a host that has no request outstanding.**

Input, with `--timeout 5s`:
1. Caller B audits /law/ with `max_seconds` 45, and answers with links to `p0` to `p49`. It has four requests, and doesn't answer them yet.
2. Caller A audits https://art.edu/, and answers with links to uni.edu's /x0 to /x9, and to `#s0` to `#s99999`, which are missing. It then stops reading.
3. A second and a half later, B starts to answer each request at once, with `<p>`.

Right answer: B is `complete` within seconds. None of its pages is one that A needs. By NOTES.md's rules 2 and 9, its requests only wait while uni.edu has four outstanding, and by README.md a request that isn't answered in 5 s expires and frees its place.

What it did: B got eight requests, and then none. It ended as `out_of_time`, with 42 of its 50 links unchecked. A third caller's audit of /music/ got its first request only when A was dropped, a minute after it had stopped reading. A's stream had no `fetch` for uni.edu, so nothing was outstanding there in all that time.

A needn't be dropped for this. In another run B had 30 s and ended the same way, and A went on reading after 40 s. A then got all ten of its requests, none expired, and it was `complete`.

### For the owner to decide
Each of these was seen, and could hurt a user.
- **A slow caller sets the pace for everyone at its host.** One caller read 300 reports a second, of 40,000, and answered each `fetch` as it came to it. Another's audit of 51 pages of its own on that host took 132 s, in both runs. It takes under a second if the slow one has nothing to request there.
- **A slow reader can lose its own broken links.** A `fetch` comes behind the reports that were sent before it. At 100 reports a second, with the default options, 20 requests expired in one run of three. The audit was `complete`, with 8,000 of its 20,000 broken links unchecked as `timeout`.
- **A link to a section behind a sign-in is called broken.** If /hr/ redirects to a sign-in page, `/hr/#leave` is `missing_section`, though it works for staff. With a 401 or a 403 it would be unchecked. README.md says that no cookies are played, but doesn't give this case.
- **Another spelling of the site's folder gives a false all-clear.** With the home /künste/, a link to `/k%c3%bcnste/staff` is outside the site, since its hex is in lower case. That page's broken link isn't reported, and the audit is `complete`. So it is with /~art/ and `/%7Eart/`, and with /Art/ and `/art/`. NOTES.md says how URLs are compared, but README.md's causes of a low `site_pages` leave this out.
- **A link passes if it leads to a refresh that's broken.** /law/old, outside the site, has only a refresh to a 404. A link to it gets no report, though a visitor ends at the error, as with a redirect.
- **A caller that closes only its sending side loses reports,** with no `done` and no `error`. After its last answer it got all of 200 reports, 99 of 900, and none of 5,000. So such a caller works on small sites and fails on large ones.

### What else was tried, and was right
- 12 to 24 callers that fill a server of 64 to 200 MB for 30 s, with lines of up to 7 MB, and that close or reset at random. Afterwards the memory was free, and the host had all four of its places.
- A reset with 256 audits of 20,000 URLs in line, which held up that host for 1.3 s. 2,000 connections that need one page, limits of 1,000 requests, and a restart on the same port after a kill.
- 130 s of silence during an audit, a line that takes 150 s to arrive, and writes that all end in mid-line. A pause of 70 s in mid-line closes the connection as `idle` whatever `--timeout` is, which is the server library's way.
- 20 odd lines, such as CRLF, a byte order mark, nulls, huge numbers, bad UTF-8 and four million brackets.
- All 2,231 named character references, against Python's table, and about 50 more odd pages, judged by the standards. One needs a stray `</>` just before CDATA in an SVG, and reports a link in that CDATA, which no real page is likely to have.
- 25 pages of up to 8 MB that were built to be slow to read. None took three seconds.
