# Notes

## Open questions
None.

## Rules that must always hold
1. A page that running audits need is requested once, even if another audit skips it. It's requested again only for a fresh audit that was called after that request went out, or because its caller left. Two requests for one URL are never outstanding together.
2. No host has more requests outstanding than its limit.
3. A request only waits while its host is at its limit, every connection that needs it is at its own or isn't reading, or an earlier request for its URL is outstanding.
4. No audit goes past its budget or a part's ration, whatever redirects, loops or endless pages it meets.
5. A link that a browser can follow is never called broken, apart from the limits that README.md gives. A timeout is always reported as unchecked.
6. Every broken link names a page that really contains it. Its click path starts at the home page, can really be clicked, and is the shortest that the audit knows.
7. An audit that says it's complete has reported each broken link, and with `assets` each broken asset, on the pages whose links it checked. It reports each once for each page, apart from those that it counts as skipped. Those pages are all of the site's that it could reach and read.
8. Nothing that a fresh audit reports rests on a request that went out before its call.
9. An audit needs and reports nothing because of a link or an asset that it doesn't check, even on a page that it shares with one that does. Nor do such links end it as `out_of_memory` while the server has room.
10. No pattern holds up the server.
11. A caller that reads and answers promptly is never told that its request expired, however busy the server is.
12. A caller that stops reading keeps a place at a host, or a page that another needs, for no longer than the timeout.

## Other rules
**Links and addresses**
- Nothing in a `<template>` is a link, and nor is a frame or a refresh with a blank address. An `<image>`, a `<script>` or a `<link>` that's SVG's or MathML's is no asset.
- Each refresh on a page counts, whatever its delay. One that comes before the page's `<base>` ignores that, as in a browser, and so does any link or asset there that's written the same way.
- An address is read as the WHATWG URL Standard has browsers read it, so `127.1` is the host `127.0.0.1`, and a stray `%` is requested as it stands. A `home` or a `site` needs its `//`.
- Any scheme of one letter is taken for a drive. A redirect to a drive or to `file:` is unchecked, and so is a relative address that starts from a `<base>` there.
- URLs are the same page if they differ only in fragment, user, default port, dot segments, or the case of their scheme and host. Percent escapes and queries are compared as written, so a page that's linked under two spellings is requested and checked twice. A user and password are never passed on.
- A section's name is case-sensitive, and is matched as in a browser, so `#café` finds both `café` and `caf%C3%A9`. `#` and `#top` always exist.

**Sites, budgets and parts**
- A site takes in both http and https. Click paths stay inside it, and name each page by where its redirects end. A report isn't corrected if a shorter path turns up later.
- An asset that turns out to be a page of the site is only entered if a link leads there too.
- A page's links are checked before its assets, so they're first to get what's left of a budget or a ration.
- A page that's `max_clicks` away is left out of `site_pages`. If it has links, or assets that the audit would check, it makes the outcome `out_of_clicks`, even if they would all have been skipped or passed over. They aren't counted in `skipped`.
- `site_pages` counts a page whose links were still being checked when the audit was stopped or canceled.
- A `match` loses one leading scheme, and only in lower case. It isn't tidied as an address is, so `UNI.edu/*`, `uni.edu:443/*` and `*://uni.edu/*` are accepted, and fit none of uni.edu's URLs. Nor does `~` fit `%7E`.
- An empty `parts` is the same as none, and a part's `max_pages` or `links` that's null is the same as one that's left out.
- A link is only skipped by a part that's already full. If the audit's own budget runs out first, the links to the part's other URLs are unchecked.

**Shared answers**
- A plain audit uses any answer that another one used while both were running, even a timeout. One that starts after all of a page's users have ended asks again, and that discards the old answer. This makes an exception: if that later audit ends before the new answer comes, and no other is waiting for it, then neither answer is kept, and an audit that ran beside the first has to ask once more.
- An audit that comes to a page takes the answer of the newest request to have gone out, and waits for it if it's outstanding. So a plain audit gets the old answer while a fresh one's request is still in line, or if that request's caller leaves.

**Requests and their order**
- A host's limit goes by its name, whatever the scheme or port. Connections take turns at it, and one whose request expires there goes behind the others.
- Each connection's requests at a host go out in the order that they were needed. One that had to wait for an earlier request of the same URL joins the back of that line, and one that was taken back unsent goes to its front.
- A request goes to a caller that needs it. If that caller disconnects or is dropped, its audits end and its open requests go to other callers.
- Time in which the server was behind with a caller's input, by 32 KiB or more, isn't counted against that caller's requests. It counts after all once the caller has answered a request that went out a whole timeout later, or has sent over 32 MiB that answers no outstanding request.

**Connections**
- While a caller's socket takes no more, its audits wait, but its messages are still handled, until 32 MiB of replies are waiting. It's dropped if it takes over a minute to read one batch of messages.
- A request whose line is cut short by a full socket can't be taken back. It expires unless the caller reads on in time, and its timeout then starts afresh.
- An answer to a request that isn't outstanding on that connection is ignored, and so is a cancel of an audit that isn't running.
- A message with an unknown field is a `bad_message`, and so is one with half of a surrogate pair anywhere but in `html` or `location`.
- A connection with no audit and no request is closed after a minute of silence.

**Memory**
- An audit that wants or gets another page while the server is using 60% of its memory limit ends as `out_of_memory`, even if that's its home page. So does each audit that's waiting for a page that there's no room to read, and that answer isn't kept. Answers of ended audits are dropped first, so those pages may be requested again.
- An audit with over a thousand links and assets in hand ends as `out_of_memory` at once, and doesn't report the rest, if queuing them could take the server to 68% of its limit. A page's links are only in hand once the audit enters that page.
