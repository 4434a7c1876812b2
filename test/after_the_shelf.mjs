#!/usr/bin/env node
// Times Hint, par and Save the picture after a scroll through the shelf. A page test can't, since
// every job of its workers takes 10 ms. The saves are the hints' wins of the first 100 chains.
import assert from "node:assert"
import fs from "node:fs"
import { seconds_until, with_tab } from "./support/chromium.mjs"

const most_extra_seconds = 2
const hinted = JSON.parse(fs.readFileSync(new URL("support/hinted_chains.json", import.meta.url)))

const score = tab => tab.run(() => document.querySelector("#score")?.textContent ?? "")
const has_par = async tab => (await score(tab)).includes("par")
const word = tab => tab.run(() => document.querySelector("#word").value)

const press = (tab, label) => tab.run(label => {
  [...document.querySelectorAll("button")].find(button => button.textContent.endsWith(label)).click()
}, label)

async function load(tab, wins) {
  await tab.load({ way: `"chain"`, chain_progress: JSON.stringify({ ...hinted, best: hinted.best.slice(0, wins) }) })
  await seconds_until(() => has_par(tab))
}

// This takes four seconds, in steps that are small enough to show every picture.
const scroll_to_end = tab => tab.run(async () => {
  for (let step = 1; step <= 40; step++) {
    scrollTo(0, (document.documentElement.scrollHeight - innerHeight) * step / 40)
    await new Promise(resolve => setTimeout(resolve, 100))
  }
})

async function time_hint_and_par(tab, number) {
  await press(tab, `Dish ${number}`)
  await press(tab, "Hint")
  return await seconds_until(async () => await word(tab) !== "" && await has_par(tab))
}

// The dish plays its win again as it opens, which would slow only the first of two timings.
async function time_saving(tab) {
  await seconds_until(() => tab.run(() => !document.querySelector("#recipe [aria-current=true]")))
  await tab.run(() => scrollTo(0, 0))
  await press(tab, "Save the picture")
  return await seconds_until(() => tab.take_download("soap-words-one.png"))
}

// Does the job on a fresh page, and then on one whose shelf has been looked through.
async function compare(tab, name, wins, time_job) {
  await load(tab, wins)
  const usual = await time_job()
  await load(tab, wins)
  await scroll_to_end(tab)
  const after = await time_job()
  console.log(`${name}, with ${wins} wins: ${usual.toFixed(1)} s, and ${after.toFixed(1)} s after the shelf`)
  assert(after <= usual + most_extra_seconds, `${name} had to wait for the shelf`)
}

// Scrolls to a dish on the shelf, and waits until every picture that's in view has been painted.
async function stop_at(tab, number) {
  await tab.run(number => document.querySelectorAll(".shelf canvas")[number - 1].scrollIntoView(), number)
  await seconds_until(() => tab.run(() => [...document.querySelectorAll(".shelf canvas")].every(canvas => {
    const { top, bottom } = canvas.getBoundingClientRect()
    return bottom <= 0 || top >= innerHeight || canvas.getContext("2d").getImageData(160, 160, 1, 1).data[3] === 255
  })))
}

await with_tab(process.env.SITE, async tab => {
  await compare(tab, "Hint and par", 30, () => time_hint_and_par(tab, 31))
  assert.deepEqual([await word(tab), await score(tab)], ["firework", "0 drops · par 6"])
  await stop_at(tab, 20)

  await compare(tab, "Save the picture", 30, () => time_saving(tab))
  await compare(tab, "Hint and par", 100, () => time_hint_and_par(tab, 101))
})
