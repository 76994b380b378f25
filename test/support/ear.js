// Runs in the page before it loads. It plays the browser's part in suspending the sound, listens to
// the samples that reach the speaker, and presses the page's buttons.
const sleep = seconds => new Promise(resolve => setTimeout(resolve, seconds * 1000))

async function until(condition) {
  for (let tries = 0; tries < 1500; tries++) {
    if (condition()) return
    await sleep(0.02)
  }
  throw new Error(`gave up waiting for ${condition}`)
}

// With few frames and nothing to paint, several pages can run side by side.
addEventListener("DOMContentLoaded", () => { document.body.style.display = "none" })
window.requestAnimationFrame = draw => setTimeout(() => draw(performance.now()), 80)
window.cancelAnimationFrame = id => clearTimeout(id)

let audio, blocks = [], listeningFrom = 0

// The page's requests to resume are granted once this has resolved.
let consent = async () => {}

// The page's context is made ahead of time, and left asleep, so that the eardrum misses nothing.
async function prepareAudio() {
  audio = new AudioContext()
  await audio.audioWorklet.addModule("/eardrum.js")
  await audio.suspend()
  const options = { channelCount: 1, channelCountMode: "explicit" }
  const eardrum = new AudioWorkletNode(audio, "eardrum", options)
  eardrum.port.onmessage = ({ data }) => blocks.push(data)
  eardrum.connect(audio.destination)
  Object.defineProperty(audio, "destination", { value: eardrum })

  audio.resumeUnasked = audio.resume
  audio.resume = () => consent().then(() => audio.resumeUnasked())
  window.AudioContext = class { constructor() { return audio } }
}

async function suspend() {
  await audio.suspend()
  await sleep(0.3)
  listeningFrom = audio.currentTime
}

const tubes = { C5: 523.25, D5: 587.33, E5: 659.26, G5: 783.99, A5: 880, C6: 1046.5 }

function levelAt(hertz, samples) {
  let x = 0, y = 0
  samples.forEach((sample, at) => {
    const faded = sample * (1 - Math.cos(2 * Math.PI * at / samples.length))
    x += faded * Math.cos(2 * Math.PI * hertz * at / audio.sampleRate)
    y += faded * Math.sin(2 * Math.PI * hertz * at / audio.sampleRate)
  })
  return 2 * Math.hypot(x, y) / samples.length
}

// What's heard from the end of a suspension until a second after the mallet is done: the tubes in
// the order that they began, with a + between those that began together, or "silence" or "noise".
async function listen() {
  await until(() => audio.state === "running" && !findButton("Stop playing"))
  const end = audio.currentTime + 1
  await until(() => blocks.at(-1)?.time > end)
  const samples = blocks.filter(block => block.time >= listeningFrom).flatMap(block => [...block.samples])
  if (samples.every(sample => Math.abs(sample) < 0.0001)) return "silence"

  // A tone's first click has every pitch in it, so a tube has to sound in two stretches running.
  const size = 4096, heard = new Map()
  for (let at = 0; at + 2 * size <= samples.length; at += size) {
    const stretches = [samples.slice(at, at + size), samples.slice(at + size, at + 2 * size)]
    for (const [name, hertz] of Object.entries(tubes)) {
      if (!heard.has(name) && stretches.every(it => levelAt(hertz, it) > 0.003)) heard.set(name, at)
    }
  }

  const chords = Map.groupBy(heard.keys(), name => heard.get(name))
  return [...chords.values()].map(names => names.join("+")).join(" ") || "noise"
}

const findButton = label => [...document.querySelectorAll("button")]
  .find(button => (button.ariaLabel ?? button.textContent.trim()) === label)

async function press(label) {
  await until(() => findButton(label))
  findButton(label).click()
  await sleep(0)
}

function clickPorch() {
  document.querySelector(".scene").dispatchEvent(new PointerEvent("pointerup", { bubbles: true }))
}

const strikeCount = () => parseInt(document.querySelector(".strike-count").textContent)

// Turns the sound on in still air, and returns once a tap on C5 is ringing.
async function startRinging() {
  for (const label of ["Still", "Turn sound on", "Cut and drill"]) await press(label)
  await until(() => blocks.length > 0)
  await press("Tap it")
  await until(() => blocks.at(-1).samples.some(sample => sample > 0.05))
}
