// Has the built server audit pages of generated links, and compares what it says of each link with
// what a browser would do. Node's URL class follows the same standard as browsers. Set SEED to try
// other links.
import { spawn } from "node:child_process";
import { once } from "node:events";
import { connect } from "node:net";
import { createInterface } from "node:readline";

// This is the only page there is, and every other address gets a 404.
const home = "https://uni.edu/art/staff/list.html?page=2";

let state = Number(process.env.SEED ?? 1);

function below(limit) {
  state = (state * 48271) % 2147483647;
  return state % limit;
}

const oneOf = (choices) => choices[below(choices.length)];
const times = (count, make) => Array.from({ length: count }, make);
const some = (pieces, most) => times(below(most + 1), () => oneOf(pieces)).join("");

const anyAscii = times(127, (_, i) => String.fromCharCode(i + 1));
const starts = ["http://", "https://", "HTTPS://", "//", "\\\\", "http:", "https:", "https:/", "///"];
const hostPieces = [
  "uni", "Edu", ".", ".", "-", "_", "é", "%41", "%2e", "%C3%A9", "%20", "%", ",", "*", " ", "@",
  ":", ":80", ":443", ":00080", ":65535", ":65536", "1", "0", "08", "010", "0x", "0x7F", "255",
  "256", "4294967295", "4294967296", "99999999999999999999", "1.2.3", "[", "]", "[::1]",
];
const ipv6Pieces = [":", ":", "::", "0", "0:0:", "1:2:3:", "00A", "ffff:", "12345", "1.2.3.4", "%1"];
const pathPieces = [
  "/", "/", "//", "\\", ".", "..", "../", "./", "%2e", "%2E%2e", "a", "B.html", "é", "😀", "%", "%41",
  "%zz", " ", "\t", "\n", ":", "@", ";", "?", "?", "#", "http:", "https:", "mailto:", "\u00a0",
  "File:", "TEL:",
];

function generatedHref() {
  const rest = some(below(4) === 0 ? anyAscii : pathPieces, 6);
  switch (below(8)) {
    case 0: return `${oneOf(starts)}[${some(ipv6Pieces, 6)}]${rest}`;
    case 1: return `${oneOf(starts)}a${oneOf(anyAscii)}b/${rest}`;
    case 2: return `${oneOf(starts)}${some(hostPieces, 3)}${rest}`;
    case 3: case 4: return `${oneOf(starts)}${some(hostPieces, 6)}/${rest}`;
    case 5: return `${some(anyAscii.slice(0, 32), 2)}${rest}`;
    default: return rest;
  }
}

// Node 20's URL.canParse is unreliable once it's optimized, so this catches the error.
function parsed(href, base) {
  let url;
  try {
    url = new URL(href, base);
  } catch {
    return null;
  }

  // Node 20 overlooks a "." or ".." that follows a name such as ".a", unless it's escaped.
  url.pathname = url.pathname.replace(/(?<=\/)\.(?=\.?(\/|$))/g, "%2e");
  return url;
}

const unbroken = (href) => href.replace(/[\t\n\r]/g, "");
const isWeb = (url) => url.protocol === "http:" || url.protocol === "https:";

function requestedUrl(url) {
  const bare = new URL(url);
  bare.username = bare.password = bare.hash = "";
  return bare.href;
}

function offTheWeb(scheme) {
  if (/^(mailto|tel|sms|javascript|data)$/i.test(scheme)) return "nothing";
  return /^(file|[a-z])$/i.test(scheme) ? "broken bad_address" : "unchecked unsupported_address";
}

// What the server should say of a link, or null if it leads to the home page.
function expected(href, base) {
  const scheme = /^[\0- ]*([a-z][a-z0-9+.-]*):/i.exec(unbroken(href))?.[1];
  if (scheme !== undefined && !/^https?$/i.test(scheme)) return offTheWeb(scheme);

  const url = parsed(href, base);
  if (url === null) return "broken bad_address";
  if (!isWeb(url)) return "unchecked unsupported_address";
  return requestedUrl(url) === home ? null : `broken http_error ${requestedUrl(url)}`;
}

// The server may leave a link unchecked if its host, or its base's, isn't ASCII.
function hasForeignHost(href, base) {
  const url = parsed(href, base);
  if (url !== null) return url.hostname.includes("xn--");
  return /[^\0-\x7f]|%[89a-f][0-9a-f]/i.test(unbroken(href));
}

function mayBeUnchecked(href, base, baseHref) {
  return hasForeignHost(href, base) || !isWeb(base) || hasForeignHost(baseHref, home);
}

const attribute = (text) => `"${text.replace(/[&"\r]/g, (c) => `&#${c.charCodeAt(0)};`)}"`;

// Returns what the server said of each href.
async function audit(html) {
  const socket = connect(Number(process.env.PORT), "127.0.0.1").setNoDelay();
  const send = (message) => socket.write(JSON.stringify(message) + "\n");
  const said = new Map();
  send({ type: "audit", audit: "a", home, max_pages: 100000 });
  for await (const line of createInterface(socket)) {
    const { type, request, url, href, reason, trail, outcome } = JSON.parse(line);
    if (type === "fetch") {
      send({ type: "page", request, ...(url === home ? { status: 200, html } : { status: 404 }) });
    } else if (type === "broken" || type === "unchecked") {
      said.set(href, [type, reason, ...trail].join(" "));
    } else if (outcome === "complete") {
      socket.destroy();
      return said;
    } else {
      throw new Error(`unexpected: ${line}`);
    }
  }

  throw new Error("the server closed the connection");
}

const differences = [];

async function compareLinks(baseHref, count) {
  const base = parsed(baseHref, home) ?? new URL(home);

  // Node forgets a base's empty query, which the standard keeps. address.tests has that case.
  if (base.search === "" && requestedUrl(base).endsWith("?")) return;

  const hrefs = new Set(times(count, generatedHref));
  const links = [...hrefs].map((href) => `<a href=${attribute(href)}>`).join("");
  const said = await audit(`<base href=${attribute(baseHref)}>${links}`);
  for (const href of hrefs) {
    const server = said.get(href) ?? "nothing";
    const browser = expected(href, base);
    if (server === browser) continue;
    if (browser === null && (server === "nothing" || server.endsWith(`_section ${home}`))) continue;
    if (server === "unchecked unsupported_address" && mayBeUnchecked(href, base, baseHref)) continue;
    differences.push({ baseHref, href, server, browser });
  }
}

const namePieces = ["a", "A", "op", "t", "%74", "é", "%C3%A9", "%C3", "\ufffd", " ", "%20", "%", "`", "+"];

// This is how the HTML Standard finds "the indicated part" of a document.
function hasSection(ids, href) {
  const fragment = parsed(href, home).hash.slice(1);
  const bytes = fragment.replace(/%([0-9a-f]{2})/gi, (_, hex) => String.fromCharCode(`0x${hex}`));
  const decoded = Buffer.from(bytes, "latin1").toString("utf8");
  return fragment === "" || ids.has(fragment) || ids.has(decoded) || /^top$/i.test(decoded);
}

async function compareSections() {
  const ids = new Set(times(100, () => some(namePieces, 3)));
  const hrefs = new Set(times(1000, () => `#${some(namePieces, 3)}`));
  const tags = [...ids].map((id) => `<p id=${attribute(id)}>`).join("");
  const said = await audit(tags + [...hrefs].map((href) => `<a href=${attribute(href)}>`).join(""));
  for (const href of hrefs) {
    const server = said.get(href) ?? "nothing";
    const browser = hasSection(ids, href) ? "nothing" : `broken missing_section ${home}`;
    if (server !== browser) differences.push({ href, server, browser });
  }
}

const options = ["--listen", `127.0.0.1:${process.env.PORT}`, "--per-host", "32"];
const server = spawn(process.env.PROGRAM, options, { stdio: ["ignore", "pipe", "inherit"] });
try {
  await once(server.stdout, "data");
  for (const baseHref of ["", "http://law.edu:81/a/b/?c"]) await compareLinks(baseHref, 40000);
  for (const baseHref of times(400, generatedHref)) await compareLinks(baseHref, 50);
  for (let page = 0; page < 20; page++) await compareSections();
} finally {
  server.kill();
}

for (const difference of differences.slice(0, 40)) console.error(JSON.stringify(difference));
if (differences.length > 0) throw new Error(`${differences.length} links differ from a browser's`);
