// Runs on the audio thread, and passes ear.js each block of samples.
registerProcessor("eardrum", class extends AudioWorkletProcessor {
  process([[samples]]) {
    this.port.postMessage({ time: currentTime, samples: samples ?? new Float32Array(128) })
    return true
  }
})
