#!/usr/bin/env node
// Takes pictures of the charts in src/charts.tests, and checks what a reader would see in them.
// However close the dots lie, each shows in its own color, and the limit's line can be seen. Where
// dots overlap, a crossing shows before a solid dot, and a solid one before a hollow one. The
// pictures stay in tmp/screenshots.
import { execFileSync } from "node:child_process"
import { readFileSync } from "node:fs"
import { inflateSync } from "node:zlib"

const scenes = {
  "low-days": "three_low_days()",
  "mondays": "two_stops_each_monday()",
  "at-the-limit": "always_at_the_limit()",
}

// Try more seeds after a change to how a chart is drawn.
for (let seed = 0; seed < 8; seed++) scenes[`year-${seed}`] = `any_year(${seed})`

const looks = {
  too_early: "hollow",
  incomplete: "hollow",
  within: "blue",
  at_limit: "blue",
  crossed: "red",
}

// A picture has this many pixels across each of the page's. Positions here are in the page's.
const scale = 2

// Returns a function that gives the red, green and blue at a spot of a PNG.
function readPicture(path) {
  const png = readFileSync(path), parts = []
  for (let at = 8; at < png.length; at += png.readUInt32BE(at) + 12) {
    const content = png.subarray(at + 8, at + 8 + png.readUInt32BE(at))
    if (png.toString("latin1", at + 4, at + 8) === "IDAT") parts.push(content)
  }

  const bytes = inflateSync(Buffer.concat(parts))
  const step = png[25] === 6 ? 4 : 3, width = 1 + png.readUInt32BE(16) * step
  for (let row = 0; row < bytes.length; row += width) {
    for (let at = row + 1; at < row + width; at++) {
      const earlier = (back) => (at - step > row && back >= 0 ? bytes[back] : 0)
      const left = earlier(at - step), corner = earlier(at - width - step)
      bytes[at] += predicted(bytes[row], left, row > 0 ? bytes[at - width] : 0, corner)
    }
  }

  return ({ x, y }) => {
    const at = Math.floor(y * scale) * width + 1 + Math.floor(x * scale) * step
    return [...bytes.subarray(at, at + 3)]
  }
}

// What a PNG's filter has taken off a byte.
function predicted(filter, left, up, corner) {
  if (filter < 4) return filter === 0 ? 0 : filter === 1 ? left : filter === 2 ? up : (left + up) >> 1
  const miss = (guess) => Math.abs(left + up - corner - guess)
  return miss(left) <= Math.min(miss(up), miss(corner)) ? left : miss(up) <= miss(corner) ? up : corner
}

function nameOf([red, green, blue], isDark) {
  if (red - Math.max(green, blue) > 90) return "red"
  if (blue - red > 80) return "blue"
  return (isDark ? Math.max(red, green, blue) < 60 : Math.min(red, green, blue) > 200) ? "blank" : "ink"
}

const distance = (a, b) => Math.hypot(a.x - b.x, a.y - b.y)

// The middles of the picture's pixels that are this close to a dot.
function around(dot, radius) {
  const spots = [], first = (at) => (Math.floor((at - radius) * scale) + 0.5) / scale
  for (let y = first(dot.y); y <= dot.y + radius; y += 1 / scale) {
    for (let x = first(dot.x); x <= dot.x + radius; x += 1 / scale) spots.push({ x, y })
  }

  return spots.filter((spot) => distance(spot, dot) <= radius)
}

function* faultsOfDots(colorAt, dots, line) {
  const isNear = (look, spot, reach) => dots.some((it) => it.look === look && distance(it, spot) < reach)
  for (const dot of dots) {
    const inside = around(dot, 2.5), offLine = inside.filter((spot) => Math.abs(spot.y - line.y) > 2)
    if (dot.look !== "hollow") {
      const isUnderRed = (spot) => dot.look === "blue" && isNear("red", spot, 7)
      if (!offLine.every((spot) => colorAt(spot) === dot.look || isUnderRed(spot))) {
        yield `${dot.look} dots aren't ${dot.look} throughout`
      }

      if (inside.some((spot) => colorAt(spot) === "blank")) yield "solid dots look hollow"
    } else if (!isNear("blue", dot, 10) && !isNear("red", dot, 12)) {
      if (offLine.some((spot) => colorAt(spot) !== "blank")) yield "hollow dots are filled in"
      if (!around(dot, 12).some((spot) => colorAt(spot) === "ink")) yield "hollow dots have no outline"
    }
  }
}

// Each piece of the line needs a dash that differs plainly from what's just above and below it.
function* faultsOfLine(pixelAt, line) {
  const differ = (a, b) => Math.hypot(...pixelAt(a).map((part, i) => part - pixelAt(b)[i])) > 50
  const isDash = (x) => [-2, 2].every((far) => differ({ x, y: line.y }, { x, y: line.y + far }))
  for (let x = line.left; x + 12 <= line.right; x += 6) {
    if (![0, 2, 4, 6, 8, 10].some((far) => isDash(x + far))) yield "the limit's line is hidden"
  }
}

process.chdir(`${import.meta.dirname}/..`)
const calls = Object.entries(scenes).map(([name, scene]) => `photograph("${name}", () => ${scene})`)
const answer = execFileSync("stet", ["eval", "src/charts.tests", "--json", "--for", "10m", ...calls], {
  maxBuffer: Infinity,
})

for (const { text, cases } of JSON.parse(answer).lines) {
  if (!cases[0]?.results[0]?.startsWith('"chart-')) throw Error(`${text}: ${JSON.stringify(cases)}`)
  for (const picture of JSON.parse(cases[0].results[0]).split(";")) {
    const [[name], limit, ...rest] = picture.split(",").map((part) => part.split(" "))
    const line = { left: Number(limit[0]), right: Number(limit[1]), y: Number(limit[2]) }
    const dots = rest.map(([kind, x, y]) => ({ look: looks[kind], x: Number(x), y: Number(y) }))
    const pixelAt = readPicture(`tmp/screenshots/${name}.png`)
    const colorAt = (spot) => nameOf(pixelAt(spot), name.endsWith("dark"))
    const faults = [...faultsOfDots(colorAt, dots, line), ...faultsOfLine(pixelAt, line)]
    for (const fault of new Set(faults)) {
      console.log(`${name}: ${fault}, in ${faults.filter((it) => it === fault).length} places`)
      process.exitCode = 1
    }
  }
}
