# Notes

## Open questions
None.

## Rules that must always hold
1. A page that running audits need is requested once, and again only for a fresh audit that was called after that request went out, or because its caller left. Two requests for one URL are never outstanding together.
2. No host has more requests outstanding than its limit.
3. No audit goes past its budget, whatever redirect loops or endless pages it meets.
4. A timeout is reported as unchecked, and never as broken.
5. Every broken link names a page that really contains it.
6. The click path to a broken link starts at the home page, can really be clicked, and is the shortest that the audit knows.
7. An audit that says it's complete has reported each broken link on the pages whose links it checked, once for each page, apart from those that it counts as skipped. Those pages are all of the site's that it could reach and read.
8. A link that a browser can follow is never called broken, apart from the limits that README.md gives.
9. A request only waits while its host is at its limit, every connection that needs it is at its own or isn't reading, or an earlier request for its URL is outstanding.
10. Nothing that a fresh audit reports rests on a request that went out before its call.
11. An audit never needs more of a part's URLs than that part allows, even by way of redirects.
12. A URL that one audit skips is still checked for any other that needs it, and requested once.
13. No pattern holds up the server.
14. An audit without `assets` needs and reports nothing because of an asset, even if it shares pages with one that has it.
15. An audit with `assets` that says it's complete has reported each broken asset on the pages whose links it checked, apart from those that it counts as skipped.
16. A caller that reads and answers promptly is never told that its request expired, however busy the server is.
17. A caller that stops reading keeps a place at a host, or a page that another needs, for no longer than the timeout.
18. Sharing pages whose links an audit doesn't check never ends it as `out_of_memory` while the server has room.

## Other rules
- Nothing in a `<template>` is a link. Each refresh on a page counts, whatever its delay. One that comes before the page's `<base>` ignores that, as in a browser, and so does any link or asset there that's written the same way. A frame or a refresh with a blank address is no link.
- Any scheme of one letter is taken for a drive. A redirect to a drive or to `file:` is unchecked, like any redirect off the web, and so is a relative link on a page whose `<base>` is there.
- An asset is no click. If it turns out to be a page of the site, that page is only entered if a link leads there too.
- A page's links are checked before its assets, so they're first to get what's left of a budget or a ration.
- An `<image>`, a `<script>` or a `<link>` that's SVG's or MathML's is no asset.
- URLs are the same page if they differ only in fragment, user, default port, dot segments, or the case of their scheme and host. Percent escapes and queries are compared as written, except in deciding whether a URL is in the site's folder. So a page that's linked under two spellings is requested and checked twice. A user and password are never passed on.
- An address is read as the WHATWG URL Standard has browsers read it, so `127.1` is the host `127.0.0.1`, and a stray `%` is requested as it stands. A `home` or a `site` needs its `//`.
- A host's limit goes by its name, whatever the scheme or port. Connections take turns at it, and each one's requests there go out in the order that they were needed. One whose request expires there goes behind the others.
- A site takes in both http and https. Click paths stay inside it, and name each page by where its redirects end.
- `site_pages` leaves out a page that's `max_clicks` away, even one with no links. It counts a page whose links were still being checked when the audit was stopped or canceled.
- A `match` loses one leading scheme, and only in lower case. It isn't tidied as an address is, so `UNI.edu/*`, `uni.edu:443/*` and `*://uni.edu/*` are accepted, and fit none of uni.edu's URLs.
- An empty `parts` is the same as none, and a part's `max_pages` or `links` that's null is the same as one that's left out.
- A link is only skipped by a part that's already full. If the audit's own budget runs out first, the links to the part's other URLs are unchecked.
- A page that's `max_clicks` away and has links, or assets that the audit would check, makes the outcome `out_of_clicks`, even if they would all have been skipped or passed over. They aren't counted in `skipped`.
- A report isn't corrected if a shorter path turns up later.
- A section's name is case-sensitive, and is matched as in a browser, so `#café` finds both `café` and `caf%C3%A9`. `#` and `#top` always exist.
- A plain audit uses any answer that another one used while both were running, even a timeout. One that starts after all of a page's users have ended asks again.
- An audit that comes to a page takes the answer of the newest request to have gone out, and waits for it if it's outstanding. So a plain audit gets the old answer while a fresh one's request is still in line, or if that request's caller leaves.
- A request that had to wait for an earlier one of the same URL then joins the back of its line.
- A caller counts as not reading while its socket takes no more. Its audits then wait, but its messages are still handled, until 32 MiB of replies are waiting, and its requests still expire. A request whose line hasn't begun to go out goes back to the front of that caller's line. One whose line is cut short can't be taken back, so it expires unless the caller reads on in time, and its timeout then starts afresh.
- A request goes to a caller that needs it. If that caller disconnects, or takes over a minute to read one batch of messages and is dropped, its audits end and its open requests go to other callers.
- Time in which the server was behind with a caller's input, by 32 KiB or more, isn't counted against that caller's requests. It counts after all once the caller has answered a request that went out a whole timeout later, or has sent over 32 MiB that answers no outstanding request.
- An answer to a request that isn't outstanding on that connection is ignored, and so is a cancel of an audit that isn't running.
- A message with an unknown field is a `bad_message`, and so is one with half of a surrogate pair anywhere but in `html` or `location`.
- A connection with no audit and no request is closed after a minute of silence.
- An audit that wants or gets another page while the server is using 60% of its memory limit ends as `out_of_memory`, even if that's its home page. So does each audit that's waiting for a page that there's no room to read, and that answer isn't kept. Answers of ended audits are dropped first, so those pages may be requested again.
- An audit with over a thousand links and assets in hand ends as `out_of_memory` at once, and doesn't report the rest, if queuing them could take the server to 68% of its limit. A page's links are only in hand once the audit enters that page.
