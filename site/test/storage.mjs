#!/usr/bin/env node
// The logbook, in a browser whose storage refuses or is slow, and whose clock is wrong.
import { deepStrictEqual as equal, ok } from "node:assert"
import test from "node:test"
import { openTab, until } from "./chromium.mjs"

// This runs in the page, before its script.
function impair(storage, daysAhead) {
  const [open, now] = [indexedDB.open.bind(indexedDB), Date.now]
  Date.now = () => now() + daysAhead * 86_400_000
  indexedDB.open = (...values) => {
    const isEarly = !document.querySelector(".stage")
    if (storage === "refused" || storage === "refused at first" && isEarly) throw Error("Refused")
    return open(...values)
  }
}

// Returns a function that lets storage answer again.
async function stallStorage(tab) {
  const other = await openTab(tab)
  await other.visit("/elsewhere")
  await other.run(() => new Promise(stalled => {
    indexedDB.open("stet-files/").onsuccess = ({ target }) => {
      const files = target.result.transaction("files", "readwrite").objectStore("files")
      const hold = () => { if (!window.isFree) files.get("").onsuccess = hold }
      stalled(hold())
    }
  }))
  return () => other.run(() => { window.isFree = true })
}

// Loads the page in that state, flies some hubs, and returns their headings.
async function flyWhile(tab, storage, daysAhead, count) {
  const free = storage.startsWith("slow") && await stallStorage(tab)
  await tab.visit("/", impair, storage, daysAhead)
  const headings = []
  while (headings.length < count) headings.push(await tab.fly())
  if (storage === "slow until it's left") await tab.visit("/elsewhere")
  if (free) await free()
  if (storage !== "refused") await tab.saved()
  return headings
}

// Twenty flights in the second format: ten with a mark of 94, and then ten with 98.
function saveTwenty() {
  return new Promise(saved => {
    indexedDB.open("stet-files/").onsuccess = ({ target }) => {
      const change = target.result.transaction("files", "readwrite")
      for (let number = 1; number <= 20; number++) {
        const miss = number <= 10 ? 60 : 20
        const braces = [[0, 600], [1800, 1200]]
          .map(([root, requested]) => ({ root, requested, opening: requested + miss }))
        const hub = { heading: number * 10, blades: [0, 720, 1440, 2160, 2880], braces }
        const body = JSON.stringify({ number, hub })
        change.objectStore("files").put({ key: `flights/${number}`, name: "", type: "", lastModified: 0, body })
      }

      change.oncomplete = () => saved()
    }
  })
}

// What `read` finds on each of the logbook's pages, from the first flight to the latest.
async function listed(tab, count, read) {
  await until(async () => (await tab.texts(".stats dd"))[0] === String(count))
  const found = await read()
  for (let page = 2; found.length < count; page++) {
    await tab.click(`Page ${page}`)
    found.push(...await read())
  }

  if (count > 10) await tab.click("Page 1")
  return found.reverse()
}

const starts = (tab, count) => listed(tab, count, () => tab.bearings("tbody path.first"))

for (const storage of ["refused at first", "refused", "slow"]) {
  test(`three flights follow twenty that couldn't be read, when storage is ${storage}`, async () => {
    const tab = await openTab()
    await tab.visit("/")
    await tab.run(saveTwenty)
    const flown = await flyWhile(tab, storage, 0, 3)
    await tab.visit("/")
    equal(await starts(tab, 23), [...Array.from({ length: 20 }, (_, i) => i + 1), ...flown])
    const marks = await listed(tab, 23, () => tab.texts("tbody td:last-child"))
    equal(marks, [...Array(10).fill("94"), ...Array(10).fill("98"), ...Array(3).fill("100")])
    ok((await tab.texts("main"))[0].includes("You've improved"))
  })
}

test("a flight comes second even if the clock has been set back a day", async () => {
  const tab = await openTab()
  const flown = [...await flyWhile(tab, "healthy", 0, 1), ...await flyWhile(tab, "healthy", -1, 1)]
  await tab.visit("/")
  equal(await starts(tab, 2), flown)
})

test("each flight is listed once and in order, whatever storage and the clock were doing", async () => {
  const troubles = ["healthy", "refused at first", "refused", "slow", "slow until it's left"]
  const visits = troubles.flatMap(storage => [-400, 0, 400].map(daysAhead => [storage, daysAhead]))
  const tabs = [await openTab()]
  tabs.push(await openTab(tabs[0]))
  await tabs[0].visit("/")

  // Steps of seven go through all fifteen, in a jumbled order.
  const flown = []
  for (const i of visits.keys()) {
    flown.push(...await flyWhile(tabs[i % 2], ...visits[(7 * i + 2) % visits.length], 1))
  }

  for (const tab of tabs) await tab.visit("/")
  for (const tab of tabs) equal(await starts(tab, flown.length), flown)
})

test("clearing forgets a flight that's waiting for storage", async () => {
  const tab = await openTab()
  await flyWhile(tab, "refused", 0, 1)
  for (const button of ["Clear the logbook", "Clear it"]) await tab.click(button)
  await until(async () => (await tab.texts(".stats")).length === 0)
  const flown = await flyWhile(tab, "healthy", 0, 1)
  equal(await starts(tab, 1), flown)
})
