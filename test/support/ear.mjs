// Records what the page sends to the loudspeaker, and finds the tones in it.

const sampleRate = 48000

// This runs inside the page. The browser's own Web Audio still makes the sound, but its clock moves
// only while the test listens, so a slow machine hears just what a fast one does.
export function fitMicrophone() {
  const { resume, suspend } = OfflineAudioContext.prototype
  const takeLength = 32768

  window.AudioContext = class extends OfflineAudioContext {
    // A test may set this to "suspended", as a phone does for a call.
    state = "running"
    destination = new AnalyserNode(this, { fftSize: takeLength })

    constructor() {
      super(1, 100 * takeLength, 48000)
      this.destination.connect(super.destination)
      window.microphone = this
    }

    async resume() {
      this.state = "running"
    }

    async record() {
      const samples = new Float32Array(takeLength)
      if (this.state === "running") {
        // The time is rounded up to a whole block of samples.
        const paused = suspend.call(this, this.currentTime + (takeLength - 1) / this.sampleRate)
        if (this.currentTime === 0) this.startRendering()
        else resume.call(this)
        await paused
        this.destination.getFloatTimeDomainData(samples)
      }

      return [...samples]
    }
  }
}

// Lets two thirds of a second of sound go by for each take. Tones that are close need more takes to
// be told apart, and the number has to be a power of two. A loudness of 1 is the most that a speaker
// can give, and `swell` has the loudness of each 47th of a second.
export async function listen(tab, takes = 1) {
  let samples = []
  for (let take = 0; take < takes; take++) {
    samples = samples.concat(await tab.run(() => window.microphone.record()))
  }

  const swell = Array.from({ length: samples.length / 1024 }, (_, i) =>
    largest(samples.slice(1024 * i, 1024 * (i + 1)).map(Math.abs)))
  return { loudness: largest(swell), swell, frequencies: frequenciesIn(samples) }
}

function largest(numbers) {
  return numbers.reduce((a, b) => Math.max(a, b))
}

// In hertz, from the lowest. It leaves out any that's under a hundredth as loud as the loudest.
function frequenciesIn(samples) {
  // Fading both ends by a bell curve gives each tone a peak whose logarithm is a parabola.
  const faded = samples.map((sample, i) => sample * Math.exp(-50 * (i / samples.length - 0.5) ** 2))
  const levels = fourier(faded).map(([real, imaginary]) => Math.log(Math.hypot(real, imaginary)))
  const faintest = largest(levels) - Math.log(100)

  const frequencies = []
  for (let i = 1; i < levels.length / 2; i++) {
    const [before, level, after] = levels.slice(i - 1, i + 2)
    if (level > faintest && level > before && level >= after) {
      const top = i + (after - before) / (2 * (2 * level - before - after))
      frequencies.push(top * sampleRate / samples.length)
    }
  }

  return frequencies
}

function fourier(samples) {
  if (samples.length === 1) return [[samples[0], 0]]

  const [evens, odds] = [0, 1].map(parity => fourier(samples.filter((_, i) => i % 2 === parity)))
  return samples.map((_, i) => {
    const [even, odd] = [evens[i % evens.length], odds[i % odds.length]]
    const angle = -2 * Math.PI * i / samples.length
    const [cos, sin] = [Math.cos(angle), Math.sin(angle)]
    return [even[0] + cos * odd[0] - sin * odd[1], even[1] + sin * odd[0] + cos * odd[1]]
  })
}
