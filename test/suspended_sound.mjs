#!/usr/bin/env node
// Listens to what comes out of the built page after the browser has suspended its sound. Each
// session runs in the page, and calls the functions in support/ear.js.
import { isDeepStrictEqual } from "node:util"
import { withChromium } from "./support/chromium.mjs"

async function breezeWhileSuspended() {
  await startRinging()
  await suspend()
  const counted = strikeCount()
  await press("Light")
  await sleep(20)
  await press("Still")
  await sleep(20)
  const isRecorded = strikeCount() > counted
  clickPorch()
  const afterClick = await listen()
  await suspend()
  await press("Tap it")
  return { isRecorded, afterClick, afterTap: await listen() }
}

// A tube is ringing when a call begins. The mallet and the wind strike during it, and each asks in
// vain for the sound. Afterward, the browser takes `delay` seconds to grant a request.
async function strikesDuringCall(wake, delay) {
  await startRinging()
  await suspend()
  consent = () => new Promise(() => {})
  const counted = strikeCount()
  await press("Work on D5")
  await sleep(3)
  await press("Gust")
  await until(() => strikeCount() > counted)
  await sleep(20)
  consent = () => sleep(delay)
  await wake()
  return listen()
}

// The next click comes so soon that the tap could still be waiting for the sound.
async function tapAtEndOfCall(wake, delay) {
  await startRinging()
  await suspend()
  consent = () => new Promise(() => {})
  await press("Work on D5")
  consent = () => sleep(delay)
  await wake()
  return listen()
}

// The click makes the page's first sound, so there's no mixer until then.
async function firstSound(wake) {
  await press("Still")
  await sleep(0.5)
  await wake()
  return listen()
}

const byItself = () => audio.resumeUnasked()
const byPorch = () => clickPorch()
const byTap = () => press("Work on G5")
const bySwitch = () => press("Mute").then(() => press("Turn sound on"))

async function byPlay() {
  await press("Favor a tune")
  const field = document.querySelector("textarea")
  field.value = "A E G"
  field.dispatchEvent(new InputEvent("input", { bubbles: true }))
  await press("Play your tune")
}

// Whatever was struck before, and however the sound comes back, only what woke it is heard.
const wakings = [
  [byPorch, 0, "silence"],
  [bySwitch, 0, "silence"],
  [byTap, 0, "G5"],
  [byTap, 0.7, "G5"],
  [byPlay, 0, "A5 E5 G5"],
  [byPlay, 0.7, "A5 E5 G5"],
]

await withChromium(async runInPage => {
  async function expectToHear(expected, session, wake, delay) {
    const heard = await runInPage(`prepareAudio().then(() => (${session})(${wake}, ${delay}))`)
    if (isDeepStrictEqual(heard, expected)) return
    console.error(session.name, wake?.name ?? "", delay ?? "", "gave", heard, "and not", expected)
    process.exitCode = 1
  }

  async function expectInTurn() {
    await expectToHear("A5 E5 G5", firstSound, byPlay)
    for (const [wake, delay, heard] of wakings) await expectToHear(heard, tapAtEndOfCall, wake, delay)
  }

  await Promise.all([
    expectToHear({ isRecorded: true, afterClick: "silence", afterTap: "C5" }, breezeWhileSuspended),
    expectToHear("silence", strikesDuringCall, byItself),
    ...wakings.map(([wake, delay, heard]) => expectToHear(heard, strikesDuringCall, wake, delay)),
    expectInTurn(),
  ])
})
