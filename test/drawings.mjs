// Drawings that take most of the ink, and leave enough for a short stroke.
const letters = "ABCDEFGHIJKLMNOPQRSTUVWXYZabcdefghijklmnopqrstuvwxyz0123456789-_"
const [line, bubble, seaweed, fish] = [0, 1, 2, 3]
const [sky, navy] = [1, 4]

// A link's code, as secret.stet writes it.
export function codeOf(marks, pleats) {
  const size = list => [list.length >> 12, list.length % 4096]
  const numbers = marks.flatMap(({ shape = line, ink = navy, points }) =>
    [shape, ink, ...size(points), ...points.flat()])

  return [1, pleats, 0, 0, ...size(marks), ...numbers]
    .map(number => letters[number >> 6] + letters[number % 64])
    .join("")
}

const times = (count, make) => Array.from({ length: count }, (_, i) => make(i))

// Each run gets the same drawings, unless SEED is set.
let seed = Number(process.env.SEED ?? 1)
function below(limit) {
  seed = seed * 48271 % 2147483647
  return seed % limit
}

// One pen line that goes back and forth in level rows, with a point every 200 threads.
function shading(rows, left, right, apart) {
  const points = times(rows, row => times((right - left) / 200 + 1, step => [
    row % 2 ? right - 200 * step : left + 200 * step,
    200 + apart * row,
  ]))

  return [{ points: points.flat() }]
}

// Only a link that's been written by hand can cross a crease this often for so little ink.
function zigzag(crease, count, top, height, ink = navy) {
  const point = i => [100 * crease - 2 + 2 * (i % 2), top + Math.floor(height * i / count)]
  return { ink, points: times(count, point) }
}

const spot = () => [100 + below(2200), 100 + below(1700)]

function stamps(shape, count, reach) {
  return times(count, spot).map(([x, y]) => ({ shape, points: [[x, y], [x + reach, y]] }))
}

// Pen lines that wander about a block of any shape, in steps of any size.
function scribble() {
  const [width, height] = [150 << below(5), 110 << below(5)].map(size => Math.min(size, 2300))
  const [left, top] = [20 + below(2370 - width), 20 + below(1850 - height)]
  const [reach, pointCount] = [40 << below(6), 2 << below(8)]
  const near = (at, low, size) => Math.min(Math.max(at - reach + below(2 * reach), low), low + size)
  const marks = []
  for (let ink = 0; ink < 198000; ) {
    const points = [[left + below(width), top + below(height)]]
    for (ink += 35; points.length < pointCount && ink < 198000; ) {
      const [x, y] = points.at(-1), next = [near(x, left, width), near(y, top, height)]
      ink += Math.hypot(next[0] - x, next[1] - y) + 30
      if (ink < 198000) points.push(next)
    }

    marks.push({ ink: below(5), points })
  }

  return { name: `${marks.length} scribbles in ${width} by ${height}`, marks, pleats: 1 + below(6) }
}

export const shadedBlocks = [
  { name: "80 rows", marks: shading(80, 200, 2200, 20), pleats: 4, cuts: "5:3 9:2 14:4 18:4", width: 50 },
  { name: "75 rows", marks: shading(75, 100, 2300, 22), pleats: 6 },
  { name: "150 rows", marks: shading(150, 700, 1700, 11), pleats: 4 },
]

export const sixZigzags = {
  name: "zigzags at six heights",
  marks: times(6, i => zigzag(4 + 3 * i, 1050, 100 + 300 * i, 250)),
  pleats: 6,
}

export const extremes = [
  { name: "a zigzag", marks: [zigzag(12, 6350, 100, 1700)] },
  { name: "zigzags in two inks", marks: [zigzag(9, 3150, 900, 0), zigzag(15, 3150, 900, 0, sky)] },
  { name: "dots", marks: [zigzag(12, 2, 900, 0), ...times(6600, () => ({ points: [spot()] }))] },
  { name: "small bubbles", marks: stamps(bubble, 580, 45) },
  { name: "small weeds", marks: stamps(seaweed, 1780, 45) },
  { name: "small fish", marks: stamps(fish, 630, 45) },
  { name: "squashed weeds", marks: times(325, () => ({ shape: seaweed, points: [[10, 10]] })) },
].map(drawing => ({ ...drawing, pleats: 6 }))

export const scribbles = count => times(count, scribble)
