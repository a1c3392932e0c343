#!/usr/bin/env node
// The tools and the trail, with the browser's text at 16 to 20 pixels.
import assert from "node:assert/strict";
import { withTab } from "./support/chromium.mjs";

const ticketWindows = [[768, 1024], [320, 568], [640, 320], [761, 1024], [800, 600], [820, 1180]];

// The smallest each way up, each side of the sizes at which the layout changes, and some between.
const widths = [320, 360, 400, 401, 480, 559, 560, 640, 700, 760, 761, 785, 820, 900, 1000, 1280];
const heights = [320, 390, 520, 521, 568, 680, 681, 1024];
const windows = widths
  .flatMap((width) => heights.map((height) => [width, height]))
  .filter(([width, height]) => width >= 640 || height >= 568);

// The first drop, paused.
async function visit(tab, address, byTouch) {
  await tab.send("Emulation.setTouchEmulationEnabled", { enabled: byTouch });
  await tab.send("Emulation.setEmulatedMedia", {
    features: [{ name: "prefers-reduced-motion", value: "reduce" }],
  });
  await tab.send("Page.navigate", { url: address });
  await tab.run(async () => {
    while (!document.querySelector(".dock")) await new Promise(requestAnimationFrame);
  });
  assert.equal(await tab.run(() => matchMedia("(pointer: coarse)").matches), byTouch);
}

async function setText(tab, pixels) {
  await tab.send("Page.setFontSizes", { fontSizes: { standard: pixels } });
  assert.equal(await tab.run(() => getComputedStyle(document.documentElement).fontSize), `${pixels}px`);
}

function resize(tab, width, height) {
  return tab.send("Emulation.setDeviceMetricsOverride", { width, height, deviceScaleFactor: 1, mobile: false });
}

async function slideDimmerToZero(tab, where) {
  const brightness = () => tab.run(() => document.querySelector(".dimmer input").value);
  const box = await tab.run(async () => {
    const dimmer = document.querySelector(".dimmer input");
    dimmer.value = 90;
    dimmer.dispatchEvent(new Event("input", { bubbles: true }));
    for (let frame = 0; frame < 2; frame++) await new Promise(requestAnimationFrame);
    return dimmer.getBoundingClientRect().toJSON();
  });
  assert.ok(box.width >= 50, `${where}, the dimmer is ${box.width} pixels wide`);
  assert.equal(await brightness(), "90");

  const at = (part) => [{ x: box.x + box.width * part, y: box.y + box.height / 2 }];
  await tab.send("Input.dispatchTouchEvent", { type: "touchStart", touchPoints: at(0.8) });
  for (const part of [0.4, 0.2, 0]) {
    await tab.send("Input.dispatchTouchEvent", { type: "touchMove", touchPoints: at(part) });
  }

  await tab.send("Input.dispatchTouchEvent", { type: "touchEnd", touchPoints: [] });
  assert.equal(await brightness(), "0", `${where}, a finger didn't slide the dimmer to 0`);
}

// In the page: fills the list of notices, and shows the longest hint, and the widest name at every stop.
async function crowd() {
  const main = document.querySelector("main");
  while (document.querySelectorAll(".toast").length < 3) {
    main.dispatchEvent(new KeyboardEvent("keydown", { key: "j", code: "KeyJ", bubbles: true }));
    await new Promise(requestAnimationFrame);
  }

  const write = (element, text) => {
    document.createTreeWalker(element, NodeFilter.SHOW_TEXT).nextNode().data = text;
  };
  for (const notice of document.querySelectorAll(".toast")) write(notice, "Marina has opened. ".repeat(20));
  for (const stop of document.querySelectorAll(".trail button:not(:first-child)")) write(stop, "Brenanthe");
  write(document.querySelector(".suggestion"), "See a daughter born with 3,400 cells. Keep her mother brightly lit and fed.");
}

// In the page: what's wrong with the tools and the trail.
function faults() {
  const controls = [...document.querySelectorAll(".trail button, .dock :is(button, input)")];
  const hint = document.querySelector(".suggestion").getBoundingClientRect();
  const found = controls.length === 9 ? [] : [`there are ${controls.length} controls`];
  for (const control of controls) {
    const name = control.ariaLabel ?? control.textContent;
    const { left, right, top, bottom, width, height } = control.getBoundingClientRect();
    const [x, y] = [left + width / 2, top + height / 2];
    const points = [[x, y], [left + 1, y], [right - 1, y], [x, top + 1], [x, bottom - 1]];

    // Rinse is disabled in plain water, and then a tap may go through it to the dock.
    const takesTap = (hit) => control.contains(hit) || (control.disabled && hit === control.parentNode);
    if (!points.every((point) => takesTap(document.elementFromPoint(...point)))) found.push(`${name} is cut off`);
    if (control.scrollWidth > control.clientWidth + 1) found.push(`${name} spills out of its button`);
    if (width < (control.type === "range" ? 50 : 24) || height < 16) found.push(`${name} is ${width} by ${height}`);
    if (hint.left < right && left < hint.right && hint.top < bottom && top < hint.bottom) {
      found.push(`${name} is under the hint`);
    }
  }

  const page = document.documentElement;
  if (page.scrollHeight > innerHeight || page.scrollWidth > innerWidth) found.push("the page scrolls");
  return found;
}

await withTab(async (tab, address) => {
  await visit(tab, address, true);
  for (const pixels of [20, 16]) {
    await setText(tab, pixels);
    for (const [width, height] of ticketWindows) {
      await resize(tab, width, height);
      await slideDimmerToZero(tab, `At ${width} by ${height} with text at ${pixels}`);
    }
  }

  const failures = [];
  for (const byTouch of [true, false]) {
    await visit(tab, address, byTouch);
    for (const pixels of [16, 18, 20]) {
      await setText(tab, pixels);
      for (const [width, height] of [...ticketWindows, ...windows]) {
        await resize(tab, width, height);
        await tab.run(crowd);
        const found = await tab.run(faults);
        const where = `${width} by ${height}, text at ${pixels}, ${byTouch ? "touch" : "mouse"}`;
        if (found.length > 0) failures.push(`${where}: ${found.join(", ")}`);
      }
    }
  }

  assert.ok(failures.length === 0, `${failures.length} layouts fail:\n${failures.join("\n")}`);
});
