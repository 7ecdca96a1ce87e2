#!/usr/bin/env node
// Tries README.md's rules for the window with larger text. It's a script, since a page test can't
// change the browser's font size.
import { withTab } from "./chromium.mjs";

const windows = [[360, 640], [640, 320], [1280, 800]];
const fontSizes = [20, 24];

// This runs in the page, and lists the rules that are broken.
function findFaults() {
  const faults = [];
  const all = selector => [...document.querySelectorAll(selector)].filter(element => element.checkVisibility());
  const box = element => element.getBoundingClientRect();
  const name = element => element.ariaLabel ?? (element.className || element.localName);
  const overlap = (a, b) => a.left < b.right && b.left < a.right && a.top < b.bottom && b.top < a.bottom;
  const holds = (a, b) => a.left <= b.left && b.right <= a.right && a.top <= b.top && b.bottom <= a.bottom;
  for (const animation of document.getAnimations()) animation.finish();

  const screen = new DOMRect(0, 0, innerWidth, innerHeight);
  const middle = new DOMRect(innerWidth / 4, innerHeight / 4, innerWidth / 2, innerHeight / 2);
  const isSideways = innerWidth > innerHeight && innerHeight <= 480;
  const panels = all(".sign, .toolbar, .hint, .pedal, .wheel");
  panels.forEach((panel, index) => {
    if (!holds(screen, box(panel))) faults.push(`${name(panel)} leaves the window`);
    if (isSideways && overlap(box(panel), middle)) faults.push(`${name(panel)} is in the middle`);
    for (const other of panels.slice(0, index)) {
      if (overlap(box(panel), box(other))) faults.push(`${name(panel)} overlaps ${name(other)}`);
    }
  });

  for (const holder of panels) {
    const texts = document.createTreeWalker(holder, NodeFilter.SHOW_TEXT);
    while (texts.nextNode()) {
      for (const { 0: word, index } of texts.currentNode.data.matchAll(/\S+/g)) {
        const range = new Range();
        range.setStart(texts.currentNode, index);
        range.setEnd(texts.currentNode, index + word.length);
        const pieces = [...range.getClientRects()];
        if (pieces.length > 1) faults.push(`"${word}" is split`);
        if (pieces.some(piece => !holds(box(holder), piece))) faults.push(`"${word}" runs off ${name(holder)}`);
      }
    }
  }

  return faults;
}

await withTab(async tab => {
  await tab.visit();
  for (const hasTouch of [false, true]) {
    for (const [width, height] of windows) {
      for (const fontSize of fontSizes) {
        await tab.setDevice({ width, height, fontSize, hasTouch });
        const faults = await tab.run(findFaults);
        if (faults.length === 0) continue;
        console.log(`${width} by ${height}, ${hasTouch ? "touch" : "mouse"}, ${fontSize} px: ${faults.join(", ")}`);
        process.exitCode = 1;
      }
    }
  }
});
