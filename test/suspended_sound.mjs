#!/usr/bin/env node
// Listens to what comes out of the built page after the browser has suspended its sound. Each
// session runs in the page, and calls the functions in support/ear.js.
import { deepEqual } from "node:assert/strict"
import { withChromium } from "./support/chromium.mjs"

async function breezeWhileSuspended() {
  await startRinging()
  await suspend()
  const counted = strikeCount()
  await press("Light")
  await sleep(20)
  await press("Still")
  await sleep(20)
  const isRecorded = strikeCount() > counted
  clickPorch()
  const afterClick = await listen(1)
  await suspend()
  await press("Tap it")
  return { isRecorded, afterClick, afterTap: await listen(1) }
}

await withChromium(async runInPage => {
  const heard = await runInPage(`(${breezeWhileSuspended})()`)
  deepEqual(heard, { isRecorded: true, afterClick: "silence", afterTap: "C5" })
})
