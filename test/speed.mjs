#!/usr/bin/env node
// Times the built site on drawings that use their ink in the most laborious ways.
import { withTab } from "./chromium.mjs"

// These are README.md's promises, in milliseconds.
const longestWait = 2000
const longestPause = 1000

const letters = "ABCDEFGHIJKLMNOPQRSTUVWXYZabcdefghijklmnopqrstuvwxyz0123456789-_"
const [line, navy] = [0, 4]

// A link's code, as secret.stet writes it.
function codeOf(marks, pleats) {
  const size = list => [list.length >> 12, list.length % 4096]
  const numbers = marks.flatMap(({ shape, points }) => [shape, navy, ...size(points), ...points.flat()])
  return [1, pleats, 0, 0, ...size(marks), ...numbers].map(n => letters[n >> 6] + letters[n % 64]).join("")
}

const times = (count, make) => Array.from({ length: count }, (_, i) => make(i))

// One pen line that goes back and forth in level rows, with a point every 200 threads.
function shading(rows, left, right, apart) {
  const points = times(rows, row => times((right - left) / 200 + 1, step => [
    row % 2 ? right - 200 * step : left + 200 * step,
    200 + apart * row,
  ]))

  return [{ shape: line, points: points.flat() }]
}

const drawings = [
  { name: "80 rows", marks: shading(80, 200, 2200, 20), pleats: 4, cuts: "5:3 9:2 14:4 18:4", width: 50 },
  { name: "75 rows", marks: shading(75, 100, 2300, 22), pleats: 6 },
  { name: "150 rows", marks: shading(150, 700, 1700, 11), pleats: 4 },
]

// This runs in the page before its own code. A pause is the time from one frame to the next.
function watchFrames() {
  let last = performance.now(), longest = 0
  const frame = () => new Promise(resolve => requestAnimationFrame(resolve))
  const count = () => {
    longest = Math.max(longest, performance.now() - last)
    last = performance.now()
    requestAnimationFrame(count)
  }

  requestAnimationFrame(count)
  window.textsOf = selector => [...document.querySelectorAll(selector)].map(it => it.textContent)

  // Waits until an element's text matches, and has been painted. Gives the longest pause since the
  // last call.
  window.settle = async (selector, pattern) => {
    const start = performance.now()
    do {
      if (performance.now() - start > 60000) throw new Error(`it says: ${document.body.innerText}`)
      await frame()
    } while (!textsOf(selector)[0]?.match(pattern))
    for (let i = 0; i < 3; i++) await frame()
    const pause = longest
    longest = 0
    return pause
  }
}

function expect(isRight, what) {
  console.log(`${isRight ? "ok    " : "FAILED"} ${what}`)
  if (!isRight) process.exitCode = 1
}

await withTab(async (site, { send, run }) => {
  await send("Page.addScriptToEvaluateOnNewDocument", { source: `(${watchFrames})()` })
  const verdict = [".fairness p", "^(Fair|A wrong)"], curtain = [".widths dd", "\\d"]

  async function open(fragment) {
    await send("Page.navigate", { url: "about:blank" })
    await send("Page.navigate", { url: `${site}#${fragment}` })
  }

  // The path's points are shares of the element's width and height.
  async function drag(selector, path) {
    const box = await run(it => document.querySelector(it).getBoundingClientRect().toJSON(), selector)
    const mouse = (type, [x, y]) => send("Input.dispatchMouseEvent", {
      type,
      x: box.x + x * box.width,
      y: box.y + y * box.height,
      button: "left",
      clickCount: 1,
    })

    await mouse("mousePressed", path[0])
    for (const point of path.slice(1)) await mouse("mouseMoved", point)
    await mouse("mouseReleased", path.at(-1))
  }

  const press = label => run(label => {
    const buttons = [...document.querySelectorAll("button")]
    buttons.find(it => (it.ariaLabel ?? it.textContent) === label).click()
  }, label)

  for (const { name, marks, pleats, cuts, width } of drawings) {
    async function time(what, ending, act) {
      const start = performance.now()
      await act()
      const pause = Math.round(await run((...ending) => settle(...ending), ...ending))
      const wait = Math.round(performance.now() - start)
      const isQuick = wait < longestWait && pause < longestPause
      expect(isQuick, `${name}, ${what}: took ${wait} ms, and paused for ${pause} ms`)
    }

    const code = codeOf(marks, pleats)
    await time("the link", curtain, () => open(`secret=${code}`))
    if (width) expect((await run(() => textsOf(".widths dd")))[0] == width, `it's ${width} wide`)

    await run(code => localStorage.setItem("secret", JSON.stringify(code)), code)
    await time("the studio", verdict, () => open("draw"))
    const shown = await run(() => textsOf(".cut small").map((at, i) => `${at}:${textsOf(".cut b")[i]}`))
    if (cuts) expect(shown.join(" ") === cuts, `its cuts are ${cuts}`)

    await time("a stroke", verdict, () => drag(".easel", [[0.5, 0.96], [0.53, 0.96]]))
    expect((await run(() => document.querySelector(".easel").ariaLabel)).includes(` ${marks.length + 1} `), "it's drawn")
    for (const label of ["New doodles", "Flip"]) await time(label, verdict, () => press(label))
  }
})
