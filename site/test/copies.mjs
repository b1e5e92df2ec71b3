#!/usr/bin/env node
// The copy of a hub that the browser's Back button brings out of its cache.
import { deepStrictEqual as equal, notEqual } from "node:assert"
import test from "node:test"
import { openTab, until } from "./chromium.mjs"

const eighth = heading => Math.floor((heading + 22.5) / 45) % 8

// Leaves a hub at its second brace, and flies it on a later visit. Returns its heading.
async function flyOnSecondVisit(tab) {
  await tab.visit("/")
  const heading = await tab.build()
  for (const path of ["/elsewhere", "/"]) await tab.visit(path)
  await tab.click("Tighten it and fly")
  await tab.saved()
  return heading
}

async function backToBareHub(tab) {
  await tab.back()
  await tab.back()
  await until(async () => (await tab.bearings(".turntable .blade")).length === 1)
}

test("going back to a hub that has flown finds a new one", async () => {
  const tab = await openTab()
  const flown = await flyOnSecondVisit(tab)
  await backToBareHub(tab)
  await until(async () => (await tab.texts(".stats dd"))[0] === "1")
  notEqual(eighth((await tab.bearings(".turntable .blade"))[0]), eighth(flown))
  equal(await tab.texts(".flower .total"), ["7"])
})

test("it finds a new one even if the logbook has been cleared since", async () => {
  const tab = await openTab()
  await flyOnSecondVisit(tab)
  for (const button of ["Clear the logbook", "Clear it"]) await tab.click(button)
  await until(async () => (await tab.texts(".stats")).length === 0)
  await tab.saved()
  await backToBareHub(tab)
})
