// Times the built site on some drawings, and sets the exit code if it's too slow.
import { withTab } from "./chromium.mjs"
import { codeOf } from "./drawings.mjs"

// These are README.md's promises, in milliseconds.
const longestWait = 2000
const longestPause = 1000

// This runs in the page before its own code. A pause is the time from one frame to the next.
function watchFrames() {
  let last = performance.now(), longest = 0
  const frame = () => new Promise(resolve => requestAnimationFrame(resolve))
  const count = () => {
    longest = Math.max(longest, performance.now() - last)
    last = performance.now()
    requestAnimationFrame(count)
  }

  requestAnimationFrame(count)
  window.textsOf = selector => [...document.querySelectorAll(selector)].map(it => it.textContent)

  // Waits until an element's text matches, and has been painted. Gives the longest pause since the
  // last call.
  window.settle = async (selector, pattern) => {
    const start = performance.now()
    do {
      if (performance.now() - start > 60000) throw new Error(`it says: ${document.body.innerText}`)
      await frame()
    } while (!textsOf(selector)[0]?.match(pattern))
    for (let i = 0; i < 3; i++) await frame()
    const pause = longest
    longest = 0
    return pause
  }
}

function expect(isRight, what) {
  console.log(`${isRight ? "ok    " : "FAILED"} ${what}`)
  if (!isRight) process.exitCode = 1
}

export const timeEach = drawings => withTab(async ({ send, run, open }) => {
  await send("Page.addScriptToEvaluateOnNewDocument", { source: `(${watchFrames})()` })
  const verdict = [".fairness p", "^(Fair|A wrong)"], curtain = [".widths dd", "\\d"]

  // The path's points are shares of the element's width and height.
  async function drag(selector, path) {
    const box = await run(it => document.querySelector(it).getBoundingClientRect().toJSON(), selector)
    const mouse = (type, [x, y]) => send("Input.dispatchMouseEvent", {
      type,
      x: box.x + x * box.width,
      y: box.y + y * box.height,
      button: "left",
      clickCount: 1,
    })

    await mouse("mousePressed", path[0])
    for (const point of path.slice(1)) await mouse("mouseMoved", point)
    await mouse("mouseReleased", path.at(-1))
  }

  const press = label => run(label => {
    const buttons = [...document.querySelectorAll("button")]
    buttons.find(it => (it.ariaLabel ?? it.textContent) === label).click()
  }, label)

  for (const { name, marks, pleats, cuts, width } of drawings) {
    async function time(what, ending, act, mostWait = longestWait) {
      const start = performance.now()
      await act()
      const pause = Math.round(await run((...ending) => settle(...ending), ...ending))
      const wait = Math.round(performance.now() - start)
      const isQuick = wait < mostWait && pause < longestPause
      expect(isQuick, `${name}, ${what}: took ${wait} ms, and paused for ${pause} ms`)
    }

    const code = codeOf(marks, pleats)
    await time("the link", curtain, () => open(`secret=${code}`))
    if (width) expect((await run(() => textsOf(".widths dd")))[0] == width, `it's ${width} wide`)

    // A drag lasts as long as the hand takes, so only its pauses count.
    await time("a pinch", curtain, () => drag(".stage", [[0.5, 0.5], [0.55, 0.5]]), Infinity)

    await run(code => localStorage.setItem("secret", JSON.stringify(code)), code)
    await time("the studio", verdict, () => open("draw"))
    const shown = await run(() => textsOf(".cut small").map((at, i) => `${at}:${textsOf(".cut b")[i]}`))
    if (cuts) expect(shown.join(" ") === cuts, `its cuts are ${cuts}`)

    await time("a stroke", verdict, () => drag(".easel", [[0.5, 0.96], [0.53, 0.96]]))
    const label = await run(() => document.querySelector(".easel").ariaLabel)
    expect(label.replace(/\D/g, "") == marks.length + 1, "the stroke is drawn")
    for (const button of ["New doodles", "Flip", "Undo", "Add cover"]) {
      await time(button, verdict, () => press(button))
    }

    // One long move of the eraser is the most work that it can be given at once.
    await press("Eraser")
    await time("the eraser", [".summary", "."], () => drag(".easel", [[0.01, 0.99], [0.99, 0.99]]))
  }
})
