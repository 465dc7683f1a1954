# Notes

## Open questions
- **Who may call?** The spec has one web office and no sign-in, so every connection is trusted alike, and a page that one caller fetched is used in the others' audits. If the callers don't trust each other, each needs a server of its own.
- **How old may a shared answer be?** The spec says that running audits request a page once, so an audit uses any answer that another one used while both were running. Audits that keep overlapping can therefore pass an old answer along, even a timeout. One that starts after all of an answer's users have ended asks again.

## Rules that must always hold
1. A page that several running audits need is requested once.
2. No host has more requests outstanding than its limit.
3. No audit goes past its budget, whatever redirect loops or endless pages it meets.
4. A timeout is reported as unchecked, and never as broken.
5. Every broken link names a page that really contains it.
6. The click path to a broken link starts at the home page, can really be clicked, and is the shortest that the audit knows.
7. An audit that says it's complete has reported each broken link on its site, once.
