#!/usr/bin/env node
// With 20 spots of four rocks each, the built page answers a change within a second. A page test's
// clock is simulated, so this times Chromium.
import assert from "node:assert/strict";
import { closeChromium, openPage } from "./helpers/chromium.mjs";

// These came from a search for the slowest designs. A rock is its distance, width and height, and
// an animal is its jump up, jump across, climb and reach. `first` is the adult rat.
const designs = {
  "the starting animals": {
    fence: { height: 105 },
    survey: [-5, -43, 37, 128, 90],
    rocks: [[60, 75, 107], [48, 50, 87], [44, 100, 63], [137, 58, 40]],
  },
  "rocks that stand over the fence": {
    fence: { height: 138, hood: { is_fitted: true, overhang: 11, rise: 40 } },
    survey: [197, 30, 84, -16, 200],
    rocks: [[14, 54, 150], [57, 23, 150], [39, 99, 109], [17, 100, 48]],
    first: [0, 5336, 39, 45],
    others: [117, 3, 12, 60],
  },
  "every height and hood to try": {
    fence: { height: 50, post_side: "outside", hood: { is_fitted: false, overhang: 10, rise: 33 } },
    survey: [91, 122, 118, 97, 32],
    rocks: [[34, 20, 112], [331, 100, 116], [60, 74, 133], [12, 55, 54]],
    first: [0, 9999, 0, 73],
    others: [1683, 5, 155, 6769],
  },
  "long searches that find nothing": {
    fence: { height: 300, hood: { is_fitted: true, overhang: 72, rise: 19 } },
    survey: [-42, -54, 200, 135, 140],
    rocks: [[26, 37, 107], [46, 31, 88], [49, 56, 140], [33, 74, 150]],
    first: [6, 2917, 5, 16],
    others: [25, 102, 23, 83],
  },
  "26 sides, each taped at 30 km": {
    fence: { height: 105, post_spacing: 100 },
    survey: [-5, -43, 37, 128, 90],
    rocks: [[60, 75, 107], [48, 50, 87], [44, 100, 63], [137, 58, 40]],
    corners: Array.from({ length: 26 }, (_, i) => ({ east: i * 6, north: (i % 2) * 80, taped: 30000 })),
  },
};

function largest(start, { fence, survey, rocks, first, others, corners }) {
  const design = structuredClone(start);
  Object.assign(design.fence, fence);
  if (corners) design.perimeter = { corners };
  design.spots = Array.from({ length: 20 }, (_, i) => ({
    name: `Spot ${i + 1}`,
    position: { east: i * 7, north: 50 },
    ground: {
      survey,
      rocks: rocks.map(([distance, width, height]) => ({ distance: distance + i, width, height })),
    },
  }));

  for (const able of first ? Object.values(design.animals).flatMap(Object.values) : []) {
    [able.jump_up, able.jump_across, able.climb, able.reach] =
      able === design.animals.rat.adult ? first : others;
  }

  return design;
}

// The page hears of it as it would from another tab.
async function store(design) {
  const newValue = JSON.stringify(design);
  localStorage.setItem("design", newValue);
  dispatchEvent(new StorageEvent("storage", { key: "design", newValue, storageArea: localStorage }));
  await new Promise(done => requestAnimationFrame(() => setTimeout(done)));
}

// Changes the fence's height by a centimeter, and returns how long that took to draw.
async function changeHeight() {
  const slider = document.querySelector("[aria-label='Fence height slider']");
  const top = () => document.querySelector(".band:last-of-type").getAttribute("y");
  const height = Number(slider.value) + (slider.value === slider.max ? -1 : 1);
  const started = performance.now();
  slider.value = height;
  for (const type of ["input", "change"]) slider.dispatchEvent(new Event(type, { bubbles: true }));
  do await new Promise(done => requestAnimationFrame(() => setTimeout(done)));
  while (top() !== `${-height}`);
  return performance.now() - started;
}

try {
  const inPage = await openPage();
  await inPage(changeHeight);
  const start = JSON.parse(await inPage(() => localStorage.getItem("design")));
  for (const [title, figures] of Object.entries(designs)) {
    await inPage(store, largest(start, figures));
    assert.equal(await inPage(() => document.querySelectorAll(".marker").length), 20);

    // The machine may be busy, so this goes by the middle of five.
    const times = [];
    for (let i = 0; i < 5; i++) times.push(Math.round(await inPage(changeHeight)));
    console.log(`${title}: ${times.join(", ")} ms`);
    assert.ok(times.sort((a, b) => a - b)[2] < 1000, `${title} takes over a second`);
  }
} finally {
  await closeChromium();
}
