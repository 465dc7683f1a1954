# Reviews

## 2027-01-09, of dd73c56
Two bugs, both seen in the built server. Paths are on https://uni.edu.

### Bugs
**1. While the server is busy, pages that were answered at once are called timeouts.**

Input, on one connection, with `--timeout 5s`:
1. Audit /art/, a site of 4,000 pages that each link to 300 of the others. Nothing is broken. Answer every request but the last.
2. Call 200 more audits of /art/, which share those pages, and then answer the last request.
3. Three seconds later, call 32 audits whose homes are https://o0.edu/ to https://o31.edu/. Answer each `fetch` at once, with status 200 and 100 KB of HTML that has no links. Keep reading all the time.

Right answer: all 32 are `complete`. README.md says that `--timeout` is how long a caller has to answer, and that `timeout` means "the caller said so or didn't answer". Each answer had been written whole to the socket about 10 ms after its `fetch` was read.

What it did: five seconds later it sent `expired` for 12 of the 32 (all 32 in a second run), and those audits ended as `no_home` with the reason `timeout`. When the pages are links' targets, the links are `unchecked` as `timeout`, and the audit is `complete` without them.

It happens with the default options too, on larger pages. The caller then starts to write at once, but the server takes its bytes at only 0.5 to 2.5 MB a second:

| Audits in step 2 | Pages in step 1 | Each home page | False timeouts, of 32 |
|-|-|-|-|
| none | 4,000 | 1 MB | none, and all are done in 0.1 s |
| 200 | 4,000 | 1 MB | 13 to 17, in three runs |
| 200, each on a connection of its own | 4,000 | 1 MB | 8 |
| 40, each on a connection of its own | 10,000 | 3 MB | 7 |
| 40 | 10,000 | 2 MB | none, but they take 28 s |

So other callers' audits can do this to a caller whose own have no links to check. The runs were on four cores, up to three at a time, and a faster machine may need more audits.

**2. An audit that ends early takes away an answer that another was to share.** This one is small: it costs a request.

Input:
1. Call audit B of /b/, and leave its request unanswered.
2. Call audit A of /x/, and answer with `<p>`. A ends.
3. Call audit C of /x/. It asks again, as it should. Cancel C, or let its `max_seconds` run out, and then answer its request with `<p>`.
4. Answer /b/ with `<a href=/x/>`.

Right answer: B ends with no further request, as it does without step 3. NOTES.md says that "a plain audit uses any answer that another one used while both were running", and SPEC.md that a page needed by several running audits is requested once.

What it did: it requested /x/ a third time, for B.

### For the owner to decide
Each of these was seen, and could hurt a user. README.md or NOTES.md names all but the last.
- **A plain audit pays for pictures.** Under `STET_MEMORY=200M`, an audit without `assets` of 4,900 pages, each with 300 pictures of its own, ends as `out_of_memory` with 1,282 links unchecked. Before assets were added (1de3b97) it was `complete`, and with 200 pictures a page it still is. The ticket says that such an audit reports just what it did before.
- **A stylesheet before `<base>` is looked for in the wrong place.** With `<link rel=stylesheet href=s.css><base href=/law/>` on /art/, /law/s.css is requested and `s.css` is called broken, though /art/s.css is there. By the HTML Standard, a browser fetches that one before it reads the base.
- **A missing picture passes if its address leads to a page.** Where the site redirects what's gone to its home page, `<img src=dean.jpg>` gets no report, though the server was sent HTML for it.
- **An inline picture can spoil `complete`.** A page at `max_clicks` with only `<img src="data:,x">` gives `out_of_clicks`, though there was nothing to check.
- **A stuck caller ends another's audit** as `no_home`, when both need the same home page. The owner has accepted this, but bug 1 expires the requests of callers that aren't stuck.
- **Misnested HTML can give a link that isn't there.** `<p><b></p><svg></b><script>"<a href=q>"</script>` reports `q`. The owner has accepted this too.
- **A home page with a less common ending gives a false all-clear.** With the home /art/index.phtml, /art/index.pl or /art/home.do, the links on /art/b aren't checked, and only `site_pages` 1 shows it. README.md gives /art/welcome as its example, and doesn't say which endings count.
- **XHTML is read as HTML.** After `<script src="/m.js"/>` or `<title/>`, the rest of the page is lost, and the audit is `complete` with its broken links unreported. That's right for a page served as text/html, but not for application/xhtml+xml. README.md doesn't say which of those a caller should send as `html`.

### What else was tried, and was right
- 3,000 random webs, each with five audits on three connections, against a model written for this review. They mixed assets, `fresh`, a full part, `max_clicks`, redirects, loops, sections and timeouts. The URLs requested, the reports, the counts, the outcomes and the host's limit all agreed.
- Six real sets of HTML manuals with `assets`, against a checker built on Python's parser. The broken links and assets were the same.
- About 30 odd pages: scripts that write tags, conditional comments, CDATA in SVG, `<noscript>`, templates, unusable bases, escapes and dot segments. No browser was at hand, so they were judged by the standards.
- A line of just 8 MiB and one of a byte more, a tag with 800,000 attributes, and 480,000 pictures on a page. None took five seconds.
- A stranger's answer and cancel, a repeated call and answer, a caller that leaves, one that reads only 300 reports a second, an HTTP request, wrong types for `assets`, and shutdown while busy.

### What's called proved
In a scratch copy, these slips were all made at once, and `stet prove` still passed. README.md now leaves each to the tests.
- An audit that's stopped for time or memory keeps the outcome `complete`.
- `done` says `complete`, whatever the audit's outcome was.
- A 200 with over 1,000 bytes of HTML, or a 307 with a good Location, is taken for a file that works.
- The audit gets one page more than the call's `max_pages`.
- Links are checked on pages outside the site.
- A link with an unsupported address isn't reported.
