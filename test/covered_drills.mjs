#!/usr/bin/env node
// Checks that covered drills differ only in what they may tell: who stands where, the tips, the
// bags, the moves, the scores and the threat. With those blanked, the rest of the markup has to be
// the same in every drill. So no text, label, color or shape in it can follow a gauge.
//
// This is a script because a page test can only ask for the attributes that it thinks of.
import { spawn } from "node:child_process"
import { once } from "node:events"
import { mkdtempSync, readFileSync } from "node:fs"
import { rm } from "node:fs/promises"
import { createServer } from "node:http"
import { tmpdir } from "node:os"
import { extname, join } from "node:path"

// This runs in the page. It returns the differences, and whether one that it plants is found.
async function compareDrills() {
  // These have both right calls, every counter settled and not, lines to collect and a closed one.
  const drillCount = 40

  const name = "(Ada|Ben|Cleo|Dev|Eve|Finn|Gia|Hal|Ida|Jo|Kit|Lou|Max|Nia|Otto|Pia|Raj|Sam"
    + "|Tess|Uma|Vic|Wes|Yan|Zoe|Abe|Bea|Cy|Dot|Eli|Flo)"
  const people = `${name}((, | and | with )${name})*`
  const shop = "the (bakery|post office|pharmacy|box office|station)"
  const place = `${name}, (your client|rival client|stranger), tip \\d+(, \\d excuses?)?`
    + "(, by your bag)?(, by your rival's bag)?\\."
  const served = "^All served: \\d+ for you, \\d+ for your rival\\.$"
  const bagPreview = ".scene > .you:not(.moving)"

  // What may differ: in which elements, in their text or which attribute, and in just what form.
  const blanks = [
    [".drills h2", "text", "^Drill \\d+$"],
    [".scores dd, .coin text", "text", "^\\d+$"],
    [".news", "text", `^Stella (advanced to serve|swapped|left a bag by) ${people} at ${shop}`],
    [".closing", "text", "(you win by \\d+|Stella wins by \\d+|it's a tie)\\.$"],
    [".call *", "text", `(^A threat|A move) at ${shop}`],
    [".scene", "aria-label", `^${place}( ${place})*$|${served}`],
    [".all-served", "text", served],
    [".name", "text", `^${name}$`],
    [".move", "aria-label", `${people}$`],
    [".move", "data-tip", `${people}$`],
    [".moving", "class", " inside"],
    [".moving", "style", "translate: \\d+px"],
    [".person g", "class", "^skin-\\d$"],
    [`.paid, .excuse, ${bagPreview}`, "transform", "^translate\\([-\\d ]+\\)$"],
    [".spotlight", "x", "^\\d+$"],
    [".arrow", "d", "\\d+"],
  ].map(([selector, field, form]) => ({ selector, field, form: new RegExp(form, "g") }))

  // These come and go with the people and their moves, so each is compared with others of its kind.
  const lines = [".bakery", ".post_office", ".pharmacy", ".box_office", ".station"]
  const bySide = selector => [".you", ".rival", ".stranger"].map(side => selector + side)
  const kinds = [
    ...lines.flatMap(line => [`${line}:has(.all-served)`, line]),
    ...[".closed .person", ".person", ".place", ".paid"].flatMap(bySide),
    ...["Advance", "Swap", "Leave"].map(verb => `.move[aria-label^=${verb}]`),
    ".spare.you", ".spare.rival", ".bag.you", ".bag.rival", ".flag.rival",
    ".moves > div", ".excuse", ".spotlight", ".arrow", bagPreview,
  ]

  const blanked = (element, field, value) => blanks
    .filter(blank => blank.field == field && element.matches(blank.selector))
    .reduce((rest, blank) => rest.replace(blank.form, ""), value)

  function markupOf(node) {
    if (node instanceof Text) return blanked(node.parentElement, "text", node.data)
    if (!(node instanceof Element)) return ""

    // A class that has been taken off leaves an empty attribute behind.
    const attributes = node.getAttributeNames().sort()
      .filter(field => field != "class" || node.classList.length > 0)
      .map(field => ` ${field}="${blanked(node, field, node.getAttribute(field))}"`)
    const inside = [...node.childNodes].map(markupOf)
    const markup = `<${node.localName}${attributes.join("")}>${inside.join("")}</>`
    const kind = kinds.find(selector => node.matches(selector))
    if (!kind) return markup
    compare(kind, markup)
    return ""
  }

  const all = selector => [...document.querySelectorAll(selector)]
  const title = () => all(".drills h2")[0]?.textContent
  const firstSeen = new Map(), differences = new Map()

  function compare(kind, markup) {
    if (!firstSeen.has(kind)) firstSeen.set(kind, { drill: title(), markup })
    const first = firstSeen.get(kind)
    if (first.markup == markup || differences.has(kind)) return
    let at = 0
    while (first.markup[at] == markup[at]) at += 1
    const near = text => text.slice(Math.max(at - 60, 0), at + 60)
    const both = [`${first.drill}: ${near(first.markup)}`, `${title()}: ${near(markup)}`]
    differences.set(kind, [kind, ...both].join("\n  "))
  }

  function look() {
    compare("the page", markupOf(document.documentElement))
    compare("the order", all(".line h2").map(heading => heading.textContent).join())
  }

  async function until(condition) {
    while (!condition()) await new Promise(resolve => setTimeout(resolve))
  }

  const press = label => all("button, label").find(it => it.textContent == label).click()
  const tell = (element, type) =>
    element.dispatchEvent(new PointerEvent(type, { pointerType: "mouse" }))

  await until(() => all(".line").length > 0)
  press("Most urgent first")
  for (let count = 0; count < drillCount; count += 1) {
    const last = title()
    press(last ? "Next drill" : "Drills")
    await until(() => title() != last)
    look()
    for (const move of all(".move")) {
      for (const type of ["pointerenter", "pointermove"]) tell(move.closest(".line"), type)
      tell(move, "pointerenter")
      await until(() => all(".spotlight").length > 0)
      look()
      tell(move, "pointerleave")
      await until(() => all(".spotlight").length == 0)
    }
  }

  const found = [...differences.values()]
  differences.clear()
  all(".line .scene")[0].ariaLabel += " Open."
  look()
  return { found, findsPlanted: differences.size > 0 }
}

function serve(site) {
  const types = { ".html": "text/html", ".js": "text/javascript", ".css": "text/css" }
  return createServer((request, response) => {
    const file = request.url == "/" ? "/index.html" : new URL(request.url, "http://site").pathname
    try {
      const body = readFileSync(join(site, file))
      response.setHeader("content-type", types[extname(file)] ?? "text/plain").end(body)
    } catch {
      response.writeHead(404).end()
    }
  }).listen(0, "127.0.0.1")
}

// Returns a function that sends Chromium a command of its DevTools protocol, and awaits the answer.
function connect(chromium) {
  const waiting = []
  let unread = ""
  chromium.stdio[4].setEncoding("utf8").on("data", text => {
    const messages = (unread + text).split("\0")
    unread = messages.pop()
    for (const message of messages.map(it => JSON.parse(it))) waiting[message.id]?.(message)
  })

  return (method, params, sessionId) => new Promise((resolve, reject) => {
    waiting.push(({ result, error }) => error ? reject(new Error(error.message)) : resolve(result))
    const id = waiting.length - 1
    chromium.stdio[3].write(JSON.stringify({ id, method, params, sessionId }) + "\0")
  })
}

const server = serve(process.env.SITE)
await once(server, "listening")
const profile = mkdtempSync(join(tmpdir(), "covered-drills-"))
const flags = ["--headless", "--remote-debugging-pipe", "--disable-background-networking"]

// Chromium won't start as root with its sandbox on.
if (process.getuid?.() === 0) flags.push("--no-sandbox")
const chromium = spawn(
  process.env.CHROME_PATH ?? process.env.CHROME ?? "chromium",
  [...flags, `--user-data-dir=${profile}`],
  { stdio: ["ignore", "ignore", "ignore", "pipe", "pipe"], timeout: 240_000 },
)

// It has failed until it has passed, even if Chromium stops without an answer.
process.exitCode = 1
chromium.on("close", () => {
  server.close()

  // Chromium's helpers may write there for a moment longer.
  rm(profile, { recursive: true, maxRetries: 10 }).catch(error => console.warn(error.message))
})

const send = connect(chromium)
try {
  const { targetId } = await send("Target.createTarget", { url: "about:blank" })
  const { sessionId } = await send("Target.attachToTarget", { targetId, flatten: true })
  await send("Page.navigate", { url: `http://127.0.0.1:${server.address().port}/` }, sessionId)
  const { result, exceptionDetails } = await send(
    "Runtime.evaluate",
    { expression: `(${compareDrills})()`, awaitPromise: true, returnByValue: true },
    sessionId,
  )

  if (exceptionDetails) throw new Error(result.description)
  const { found, findsPlanted } = result.value
  for (const difference of found) console.error(`Covered drills differ in ${difference}`)
  if (!findsPlanted) console.error("A leak that was planted went unnoticed.")
  if (found.length == 0 && findsPlanted) process.exitCode = 0
} finally {
  await send("Browser.close")
}
