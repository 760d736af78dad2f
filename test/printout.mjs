#!/usr/bin/env node
// A printout is the same from a device in dark mode as from one in light mode. A page test can't
// read a color, so this asks Chromium about the built site.
import assert from "node:assert/strict";
import { closeChromium, openPage } from "./helpers/chromium.mjs";

// Opens the first design, and returns what `look` returns in the page.
async function seen(media, mode, look) {
  const inPage = await openPage({ media, features: [{ name: "prefers-color-scheme", value: mode }] });
  return inPage(look);
}

function titleAndCard() {
  const style = selector => getComputedStyle(document.querySelector(selector));
  return [style("h1").color, style(".sheet-card").backgroundColor];
}

// A line for each element, with every property that can change how it's colored.
function everyColor() {
  const names = [...getComputedStyle(document.body)]
    .filter(name => /^(?!--).*(color|fill|stroke|shadow|image|filter|opacity)/.test(name));
  return [...document.querySelectorAll("html, body, body *")].flatMap(element =>
    ["", "::before", "::after"].map(part => {
      const style = getComputedStyle(element, part);
      return `${element.localName}${part} ${names.map(name => style.getPropertyValue(name))}`;
    }));
}

try {
  const light = await seen("screen", "light", titleAndCard);
  assert.notDeepEqual(await seen("screen", "dark", titleAndCard), light, "the screen stays dark");
  assert.deepEqual(await seen("print", "dark", titleAndCard), light);

  const wanted = await seen("print", "light", everyColor);
  const printed = await seen("print", "dark", everyColor);
  const differing = wanted.filter((line, i) => line !== printed[i]);
  assert.ok(differing.length === 0, `${differing.length} of ${wanted.length} differ: ${differing[0]}`);
} finally {
  await closeChromium();
}
