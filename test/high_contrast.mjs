#!/usr/bin/env node
// Looks at the built page's pixels with forced colors on, which a page test has no way to ask for.
import { setTimeout as sleep } from "node:timers/promises";
import { withChromium } from "./support/chromium.mjs";

// These are WCAG's least contrasts.
const forText = 4.5;
const forShapes = 3;

const contrast = (one, other) => (Math.max(one, other) + 0.05) / (Math.min(one, other) + 0.05);

// The share of pixels that differ plainly between two pictures.
const changed = (before, after, least) =>
  before.filter((pixel, i) => contrast(pixel, after[i]) >= least).length / before.length;

// This runs in the page, and gives the luminance of each pixel in each box of a screenshot.
async function luminances(png, boxes) {
  const bitmap = await createImageBitmap(new Blob([Uint8Array.from(atob(png), (c) => c.charCodeAt(0))]));
  const pen = new OffscreenCanvas(bitmap.width, bitmap.height).getContext("2d");
  pen.drawImage(bitmap, 0, 0);
  const linear = (byte) => (byte <= 10 ? byte / 3294.6 : ((byte / 255 + 0.055) / 1.055) ** 2.4);
  return boxes.map(({ x, y, width, height }) => {
    const { data } = pen.getImageData(x, y, width, height);
    return Array.from({ length: data.length / 4 }, (_, i) =>
      0.2126 * linear(data[4 * i]) + 0.7152 * linear(data[4 * i + 1]) + 0.0722 * linear(data[4 * i + 2]));
  });
}

let theme, tab;

function expect(holds, what) {
  if (holds) return;
  console.log(`failed in the ${theme} theme: ${what}`);
  process.exitCode = 1;
}

// Waits for the wheels to come to rest, and skips to the end of any transitions.
const settle = () =>
  tab.run(async () => {
    for (let stillFrames = 0; stillFrames < 4; ) {
      const before = document.body.innerHTML;
      await new Promise(requestAnimationFrame);
      stillFrames = document.body.innerHTML === before ? stillFrames + 1 : 0;
    }

    for (const transition of document.getAnimations()) transition.finish();
  });

// This waits until there's a match.
async function boxesOf(selector) {
  for (let tries = 0; tries < 600; tries++) {
    await settle();
    const boxes = await tab.run(
      (it) => [...document.querySelectorAll(it)].map((found) => found.getBoundingClientRect().toJSON()),
      selector,
    );
    if (boxes.length > 0) return boxes;
    await sleep(50);
  }

  throw Error(`${selector} never appeared`);
}

async function click(selector) {
  await boxesOf(selector);
  await tab.run((it) => document.querySelector(it).click(), selector);
}

async function pixels(boxes) {
  await settle();
  return tab.run(luminances, await tab.screenshot(), boxes);
}

// Each match has to differ plainly from what's behind it.
async function expectStandsOut(selector, least) {
  const setVisibility = (value) =>
    tab.run((it, to) => document.querySelectorAll(it).forEach((e) => (e.style.visibility = to)), selector, value);
  const boxes = await boxesOf(selector);
  const shown = await pixels(boxes);
  await setVisibility("hidden");
  const behind = await pixels(boxes);
  await setVisibility("");
  expect(shown.every((it, i) => changed(it, behind[i], least) >= 0.04), `${selector} stands out`);
}

// The places are shares of the way along the track. The knob's differs from two that are alike.
async function expectKnob(place, emptyPlaces) {
  const [{ x, y, width, height }] = await boxesOf(".track");
  const pixelAt = (share) => ({ x: x + width * share, y: y + height / 2, width: 1, height: 1 });
  const [[knob], [empty], [alsoEmpty]] = await pixels([place, ...emptyPlaces].map(pixelAt));
  expect(contrast(knob, empty) >= forShapes && empty === alsoEmpty, `the knob is at ${place} of its track`);
}

// Every piece of text in view has to be readable, wherever it is. Only a disabled button's may be faint.
async function expectAllReadable() {
  await settle();
  const texts = await tab.run(() => {
    const walker = document.createTreeWalker(document.querySelector("dialog") ?? document.body, NodeFilter.SHOW_TEXT);
    const found = [];
    while (walker.nextNode()) {
      const { data, parentElement } = walker.currentNode;
      const range = new Range();
      range.selectNode(walker.currentNode);
      const box = range.getBoundingClientRect().toJSON();
      const isInView = box.width > 1 && box.bottom < innerHeight;
      if (data.trim() && isInView && !parentElement.closest(":disabled")) found.push({ data, box });
    }

    return found;
  });

  expect(texts.length > 5, "there's text to read");
  for (const [i, drawn] of (await pixels(texts.map((it) => it.box))).entries()) {
    const [darkest, lightest] = [Math.min, Math.max].map((pick) => drawn.reduce((a, b) => pick(a, b)));
    expect(contrast(darkest, lightest) >= forText, `"${texts[i].data}" can be read`);
  }
}

// A click has to change much of each match, which then shows its other state.
async function expectPlainChange(selector, clicked = selector) {
  const boxes = await boxesOf(selector);
  const before = await pixels(boxes);
  await click(clicked);
  const after = await pixels(boxes);
  expect(before.every((it, i) => changed(it, after[i], forShapes) >= 0.4), `${selector} shows its state`);
  await expectAllReadable();
}

// A star is counted if its middle differs plainly from the corner of its box.
async function expectStars(row, earned) {
  const points = (await boxesOf(`${row} .stars svg`)).flatMap(({ x, y, width, height }) =>
    [0.5, 0.05].map((share) => ({ x: x + width * share, y: y + height * share, width: 1, height: 1 })));
  const seen = (await pixels(points)).flat();
  const filled = [0, 2, 4].filter((i) => contrast(seen[i], seen[i + 1]) >= forShapes);
  expect(filled.length === earned, `${row} shows ${earned} stars`);
  await expectStandsOut(`${row} .stars svg`, forShapes);
}

await withChromium(async (openTab) => {
  for (theme of ["dark", "light"]) {
    // With less motion, the wheels start paused.
    const media = { "forced-colors": "active", "prefers-color-scheme": theme, "prefers-reduced-motion": "reduce" };
    const device = { width: 1280, height: 1100, media };

    tab = await openTab("turn=earth&into=heart", device);
    await expectStandsOut(".goal", forText);
    for (const shape of [".bridge", ".frame-mark", ".track"]) await expectStandsOut(shape, forShapes);
    await expectKnob(0.25, [0.6, 0.8]);
    await click("[role=switch]");
    await expectKnob(0.75, [0.2, 0.4]);
    await expectStandsOut(".track", forShapes);
    await click("[data-tip='Turn ahead']");
    await boxesOf(".machine:not(:has(.home))");
    await expectStandsOut(".frame-mark", forShapes);
    await expectAllReadable();

    // A hint and a swap win this for two stars.
    tab = await openTab("turn=lemon&into=melon", device);
    for (const tool of ["Hint", "Turn ahead", "Turn ahead", "Turn ahead"]) await click(`[data-tip='${tool}']`);
    await expectAllReadable();
    await click(".big");
    await expectStars(".prize", 2);
    await expectStandsOut(".goal.met", forText);
    await expectPlainChange("[data-tip=Pause]");
    await click("[data-tip=Pause]");

    // The round that's being played has colors of its own in the list.
    for (const card of [".round[aria-current=true]", "li:first-child .round[aria-current=false]"]) {
      await click("[aria-label=Rounds]");
      await expectStars(`${card} small`, 2);
      await expectStars(`${card} .challenge`, 0);
      await expectAllReadable();
      await click("li:nth-child(2) .round");
    }

    await click("[aria-label='How to play']");
    await expectPlainChange(".segmented > :not(:last-child)", ".segmented > :first-child");
    await click("[aria-label=Close]");
    await click("[aria-label='Your own words']");
    await click("form button");
    await expectAllReadable();
  }
});
