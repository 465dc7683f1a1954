# Notes

## Open questions
- **Who may call?** The spec has one web office and no sign-in, so every connection is trusted alike, and a page that one caller fetched is used in the others' audits. If the callers don't trust each other, each needs a server of its own. A page's links can also name private addresses such as `localhost`, which a caller has to decline if it mustn't fetch them.
- **How old may a shared answer be?** The spec says that running audits request a page once, so an audit uses any answer that another one used while both were running. Audits that keep overlapping can therefore pass an old answer along, even a timeout. One that starts after all of an answer's users have ended asks again. So a department that mends a link and audits again, while another's audit is still running, can be told of a link that its page no longer has. The alternative is for a call to ask for fresh pages of its own site, which requests them twice.
- **Should one caller's failure count for all?** A `declined` or an expired request is shared like any answer. So a caller that's stuck can end another's audit as `no_home`, if it was asked for that home page first. The alternative is to ask the next caller, which requests the page twice.
- **Should `complete` be said of a site that was hardly entered?** An audit is `complete` with nothing broken if its home redirects to a sign-in page, is a frameset or a `<meta>` refresh, or is at /art/welcome with no `site` given. Pages that are linked under `www.` and a home that isn't are different sites too. The only sign is a low count of `pages`. The alternative is an outcome of its own, or a count of the site's pages.
- **What else is a link?** An SVG's `xlink:href` isn't checked. Nor are `file:///C:/…` and `htp://…`, which are passed over like mailto:, though they work for no visitor.
- **How much of a browser should an audit play?** The protocol carries no cookies, scripts or character set. So a redirect loop that a cookie would end, and a section that a script adds, are called broken. A query's accented letters are sent as UTF-8, where a browser would use an older page's own encoding. A redirect with no Location is broken, though a browser shows its body. HTML is read as tags and not as a tree, so after an `<svg>` that's never closed, an `<a>` in a script's text can be taken for a link.

## Rules that must always hold
1. A page that several running audits need is requested once.
2. No host has more requests outstanding than its limit.
3. No audit goes past its budget, whatever redirect loops or endless pages it meets.
4. A timeout is reported as unchecked, and never as broken.
5. Every broken link names a page that really contains it.
6. The click path to a broken link starts at the home page, can really be clicked, and is the shortest that the audit knows.
7. An audit that says it's complete has reported each broken link on the pages that it could read, once for each page.
8. A link that a browser can follow is never called broken, apart from the cases in the question about browsers above.
9. A request only waits while its host is at its limit, or every connection that needs it is.

## Other rules
- A link is the `href` of an `<a>` or an `<area>`, outside any `<template>`. Images, scripts, frames and `<meta>` refreshes aren't checked, and links such as mailto: are passed over without a report.
- An href that's written twice on a page is reported once.
- URLs are the same page if they differ only in fragment, user, default port, dot segments, or the case of their scheme and host. Percent escapes and queries are compared as written. A user and password are never passed on.
- An address is read as the WHATWG URL Standard has browsers read it, so `127.1` is the host `127.0.0.1`, and a stray `%` is requested as it stands. A `home` or a `site` needs its `//`.
- A host's limit goes by its name, whatever the scheme or port. Connections take turns at it, and each one's requests there go out in the order that they were needed.
- A site takes in both http and https. Click paths stay inside it, and name each page by where its redirects end.
- A report isn't corrected if a shorter path turns up later.
- A section's name is case-sensitive, and is matched as in a browser, so `#café` finds both `café` and `caf%C3%A9`. `#` and `#top` always exist.
- A request goes to a caller that needs it. If that caller disconnects, or takes over a minute to read one batch of messages and is dropped, its audits end and its open requests go to other callers.
- An answer to a request that isn't outstanding on that connection is ignored, and so is a cancel of an audit that isn't running.
- A message with an unknown field is a `bad_message`.
- A connection with no audit and no request is closed after a minute of silence.
- An audit that wants or gets another page while the server is using 60% of its memory limit ends as `out_of_memory`. Answers of ended audits are dropped first, so those pages may be requested again.
