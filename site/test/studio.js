// This runs in the page, before the page's own script. It gives the page an AudioContext that
// renders offline, and deals out the frames by that context's clock. So the samples are the
// browser's own, and a busy machine records just what an idle one does.
function openStudio(settings) {
  const { seconds, rate, samplesPerFrame = 512, outputLatency = 0, frameClockSpeed = 1 } = settings
  const { synthesisCost = 0 } = settings
  const frameLength = samplesPerFrame / rate
  const baseLatency = 0.01
  const latency = baseLatency + outputLatency
  const frames = []
  const resumptions = []
  const starts = []
  const callbacks = new Map()
  let lastCallback = 0
  let frameClock = 0
  let context, rendering

  // How long the page has been busy for in this frame. Both clocks run on meanwhile.
  let busy = 0

  window.requestAnimationFrame = callback => {
    callbacks.set(++lastCallback, callback)
    return lastCallback
  }
  window.cancelAnimationFrame = id => callbacks.delete(id)
  performance.now = () => (frameClock + busy) * 1000

  // Nothing here looks at the canvas, and painting it would take most of the time.
  for (const name of ["moveTo", "lineTo", "closePath", "fill", "stroke", "fillRect", "fillText"]) {
    CanvasRenderingContext2D.prototype[name] = () => {}
  }

  window.AudioContext = class extends OfflineAudioContext {
    state = "suspended"
    baseLatency = baseLatency
    outputLatency = outputLatency

    constructor() {
      super(2, seconds * rate, rate)
      context = this
    }

    async resume() {
      this.state = "running"
    }

    get currentTime() {
      return super.currentTime + busy
    }

    // A slow processor takes `synthesisCost` seconds to make a second of sound, in whole blocks.
    createBuffer(channels, length, sampleRate) {
      busy += (128 * Math.ceil((length * synthesisCost) / 128)) / rate
      return super.createBuffer(channels, length, sampleRate)
    }
  }

  // A sound that's asked for too late starts as soon as it can.
  const start = AudioBufferSourceNode.prototype.start
  AudioBufferSourceNode.prototype.start = function (when = 0, offset = 0) {
    const at = Math.max(when, context.currentTime)
    if (!this.loop) starts.push({ due: when + latency, at: at + latency })
    start.call(this, at, offset)
  }

  const settle = () => scheduler.postTask(() => {}, { priority: "background" })

  function render() {
    if (rendering) OfflineAudioContext.prototype.resume.call(context)
    else rendering = context.startRendering()
  }

  async function passFrame() {
    frameClock += frameLength * frameClockSpeed + busy
    if (!context) return

    // The browser rounds this time up to a whole block of samples.
    const reached = context.suspend(context.currentTime + frameLength - 1 / rate)
    busy = 0
    render()
    await reached
  }

  // The inset's lit notes are read as their columns and rows on the flat map.
  async function drawFrame() {
    const due = [...callbacks.values()]
    callbacks.clear()
    for (const callback of due) callback(frameClock * 1000)
    await settle()
    const lit = [...document.querySelectorAll(".lit")].map(dot => ({
      column: (dot.getAttribute("cx") - 7) / 6,
      row: (61 - dot.getAttribute("cy")) / 3,
    }))
    if (context) frames.push({ at: context.currentTime, lit })
  }

  window.studio = {
    async wait(time) {
      for (let passed = 0; passed < time; passed += frameLength) {
        await passFrame()
        await drawFrame()
      }
    },

    // A hidden tab gets no frames, though its audio's clock runs on.
    async hide(time) {
      for (let passed = 0; passed < time; passed += frameLength) await passFrame()
    },

    // A phone call stops the audio's clock. The frames go on, unless it hides the tab too.
    async interrupt(time, { isHidden }) {
      context.state = "suspended"
      for (let passed = 0; passed < time; passed += frameLength) {
        frameClock += frameLength
        if (!isHidden) await drawFrame()
      }
      context.state = "running"
      resumptions.push(context.currentTime)
    },

    async load() {
      while (!document.querySelector("canvas")) await new Promise(resume => setTimeout(resume, 10))
    },

    async click(label) {
      const buttons = [...document.querySelectorAll("button")]
      buttons.find(button => (button.ariaLabel ?? button.textContent) === label).click()
      await settle()
    },

    async press(...keys) {
      for (const key of keys) {
        const event = new KeyboardEvent("keydown", { key, bubbles: true })
        document.querySelector("main").dispatchEvent(event)
        await settle()
      }
    },

    // Folds the map down into the bass, and then sideways to a single column.
    async foldToTheChord({ pause = 1.2 } = {}) {
      for (const label of [...Array(2).fill("Fold down"), ...Array(6).fill("Fold to the left")]) {
        await this.click(label)
        await this.wait(pause)
      }
    },

    async stopTheHands() {
      document.querySelector("[role=switch]:checked").click()
      await settle()
    },

    async setVolume(percent) {
      const slider = document.querySelector("[aria-label=Volume]")
      slider.value = percent
      slider.dispatchEvent(new Event("input", { bubbles: true }))
      await settle()
    },

    times() {
      return { frames, starts }
    },

    // Gives the frames, and the samples as they reach each ear, a little after they're rendered.
    async finish() {
      render()
      const buffer = await rendering
      const delay = Array(Math.round(latency * rate)).fill(0)
      const [left, right] = [0, 1].map(ear => delay.concat(Array.from(buffer.getChannelData(ear))))
      return { frames, resumptions, left, right }
    },
  }
}
