#!/usr/bin/env node
// Tries README.md's rules for the window with text from 16 to 24 pixels. It's a script, since a page
// test can't change the browser's font size.
import assert from "node:assert/strict";
import { withTab } from "./chromium.mjs";

// The smallest windows, those on each side of a change of layout, and some with just room to grow.
const edgeWindows = [
  [360, 640], [540, 640], [541, 640], [640, 640], [641, 641], [640, 320], [640, 480], [641, 481],
  [1400, 320], [800, 400], [960, 480], [960, 481], [960, 600], [540, 960], [960, 961], [1280, 800],
];

let seed = 1;
function between(low, high) {
  seed = (seed * 48271) % 2147483647;
  return low + (seed % (high - low + 1));
}

function anyWindows() {
  return [
    [between(360, 640), between(640, 1000)],
    [between(640, 1000), between(320, 480)],
    [between(640, 1400), between(480, 1100)],
  ];
}

// This runs in the page. It lists the rules that are broken, and the size of each piece of text.
function inspect() {
  const faults = [], texts = [];
  const all = selector => [...document.querySelectorAll(selector)];
  const box = element => element.getBoundingClientRect();
  const name = element => element.ariaLabel ?? (element.className || element.localName);
  const overlap = (a, b) => a.left < b.right && b.left < a.right && a.top < b.bottom && b.top < a.bottom;
  const holds = (a, b) => a.left <= b.left && b.right <= a.right && a.top <= b.top && b.bottom <= a.bottom;
  for (const animation of document.getAnimations()) animation.finish();

  const screen = new DOMRect(0, 0, innerWidth, innerHeight);
  const panels = all(".sign, .toolbar, .hint, .pedal, .wheel, .verdict, .flag-pointer i, .bubble");
  panels.forEach((panel, index) => {
    if (!holds(screen, box(panel))) faults.push(`${name(panel)} leaves the window`);
    for (const other of panels.slice(0, index)) {
      if (overlap(box(panel), box(other))) faults.push(`${name(panel)} overlaps ${name(other)}`);
    }
  });

  if (innerWidth > innerHeight && innerHeight <= 480) {
    const middle = new DOMRect(innerWidth / 4, innerHeight / 4, innerWidth / 2, innerHeight / 2);
    for (const panel of all(".sign, .toolbar, .hint, .pedal, .wheel")) {
      if (overlap(box(panel), middle)) faults.push(`${name(panel)} is in the middle`);
    }
  }

  for (const control of all(`.pedal, .wheel ${matchMedia("(pointer: coarse)").matches ? ", .toolbar button" : ""}`)) {
    if (Math.min(box(control).width, box(control).height) < 44) faults.push(`${name(control)} is too small`);
  }

  for (const dialog of all("dialog")) {
    if (!holds(screen, box(dialog))) faults.push(`${name(dialog)} leaves the window`);
    if (dialog.scrollWidth > dialog.clientWidth) faults.push(`${name(dialog)} scrolls sideways`);
  }

  for (const button of all(".book tr button")) {
    button.focus();
    if (!holds(screen, box(button.closest("tr")))) faults.push(`the row of a focused ${button.innerText} is cut off`);
    if (!holds(box(button.closest("td")), box(button))) faults.push(`${button.innerText} leaves its cell`);
  }

  const walker = document.createTreeWalker(document.querySelector("main"), NodeFilter.SHOW_TEXT);
  while (walker.nextNode()) {
    const text = walker.currentNode, parent = text.parentElement;
    if (text.data.trim() !== "" && !parent.closest(".remark, .flag-pointer")) {
      const size = parseFloat(getComputedStyle(parent).fontSize);
      texts.push({ words: text.data, size, isInDialog: parent.closest("dialog") !== null });
    }

    if (!parent.checkVisibility() || parent.closest(".sr-only")) continue;
    const holder = parent.closest("button, td, th, dialog > *, .sign, .hint, .verdict, .remark, .flag-pointer, main > *");
    for (const { 0: word, index } of text.data.matchAll(/\S+/g)) {
      const range = new Range();
      range.setStart(text, index);
      range.setEnd(text, index + word.length);
      const pieces = [...range.getClientRects()];
      if (pieces.length > 1) faults.push(`"${word}" is split`);
      if (pieces.some(piece => !holds(box(holder), piece))) faults.push(`"${word}" runs off ${name(holder)}`);
    }
  }

  return { faults, texts };
}

// No text is smaller than it is at 16. It follows the setting in a dialog, or if there's room.
function faultsOfSize(texts, textsAt16, { width, height, fontSize }) {
  const hasRoom = width >= 960 && height >= 600;
  return textsAt16.flatMap(({ words, size, isInDialog }, index) => {
    const least = isInDialog || hasRoom ? (size * fontSize) / 16 : size;
    return texts[index]?.words === words && texts[index].size > least - 0.01 ? [] : [`"${words}" is too small`];
  });
}

async function tryEveryDevice(tab, scene) {
  for (const hasTouch of [false, true]) {
    for (const [width, height] of [...edgeWindows, ...anyWindows()]) {
      let textsAt16;
      for (const fontSize of [16, between(17, 23), 20, 24]) {
        const device = { width, height, fontSize, hasTouch };
        await tab.setDevice(device);
        await tab.passFrames(1); // That's when the pointer and the bubbles find room.
        const { faults, texts } = await tab.run(inspect);
        faults.push(...faultsOfSize(texts, (textsAt16 ??= texts), device));
        if (faults.length === 0) continue;
        console.log(`${scene}, ${width} by ${height}, ${hasTouch ? "touch" : "mouse"}, ${fontSize} px: ${faults.join(", ")}`);
        process.exitCode = 1;
      }
    }
  }

  await tab.setDevice({ width: 1280, height: 800, fontSize: 16, hasTouch: false });
}

// It would take too long to earn the longest words, so they're written over those that are there.
function rewrite(tab, wordsBySelector) {
  return tab.run(wordsBySelector => {
    for (const [selector, words] of Object.entries(wordsBySelector)) document.querySelector(selector).textContent = words;
  }, wordsBySelector);
}

const fullestSign = {
  ".sign h2": "999. Drizzlecombe Farm",
  ".sign p": "Five minutes from the beach, which is empty today.",
  ".sign dl > :nth-child(1) dd": "50,949",
  ".sign dl > :nth-child(2) dd": "999",
  ".sign dl > :nth-child(3) dd": "999",
};

// This is `tidy`, in game/drives.tests, as pixels to drag the wheel and then frames to reverse for.
async function park(tab) {
  for (const [pixels, frames] of [[20, 40], [-100, 50], [-130, 30], [105, 0], [105, 80]]) {
    await tab.dragSideways(".wheel", pixels);
    await tab.passFrames(1);
    await tab.holdKey("ArrowDown", frames);
  }
}

await withTab(async tab => {
  await tab.visit();
  await tab.holdKey("r"); // Otherwise the warden would start.
  await tryEveryDevice(tab, "At the start");

  await rewrite(tab, fullestSign);
  await tryEveryDevice(tab, "With the fullest sign");

  await tab.holdKey("?");
  assert.match(await tab.run(() => document.querySelector("dialog").innerText), /How to play/);
  await tryEveryDevice(tab, "In the help");

  await tab.visit();
  await park(tab);
  await rewrite(tab, {
    ...fullestSign,
    ".verdict h2": "Like a ploughing match",
    ".verdict b": "1,200.1 m",
    ".verdict em": "Too long for the book",
    ".verdict p": "The warden would like it known which part was his.",
  });
  await tryEveryDevice(tab, "At the longest verdict");

  await tab.holdKey("b");
  await rewrite(tab, {
    ".book b": "999. Drizzlecombe Farm",
    ".book .handwritten": "Not bad, considering",
    ".book .handwritten + p": "999 pulls, 999 bumps, 1,200.0 m",
  });
  await tryEveryDevice(tab, "In the book");
});
