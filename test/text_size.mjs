#!/usr/bin/env node
// The tools and the trail, with the browser's text at 16 to 20 pixels.
import assert from "node:assert/strict";
import { withTab } from "./support/chromium.mjs";

const ticketWindows = [[768, 1024], [320, 568], [640, 320], [761, 1024], [800, 600], [820, 1180]];

// The first drop, paused.
async function visit(tab, address, byTouch) {
  await tab.send("Emulation.setTouchEmulationEnabled", { enabled: byTouch });
  await tab.send("Emulation.setEmulatedMedia", {
    features: [{ name: "prefers-reduced-motion", value: "reduce" }],
  });
  await tab.send("Page.navigate", { url: address });
  await tab.run(async () => {
    while (!document.querySelector(".dock")) await new Promise(requestAnimationFrame);
  });
  assert.equal(await tab.run(() => matchMedia("(pointer: coarse)").matches), byTouch);
}

async function setText(tab, pixels) {
  await tab.send("Page.setFontSizes", { fontSizes: { standard: pixels } });
  assert.equal(await tab.run(() => getComputedStyle(document.documentElement).fontSize), `${pixels}px`);
}

function resize(tab, width, height) {
  return tab.send("Emulation.setDeviceMetricsOverride", { width, height, deviceScaleFactor: 1, mobile: false });
}

async function slideDimmerToZero(tab, where) {
  const brightness = () => tab.run(() => document.querySelector(".dimmer input").value);
  const box = await tab.run(async () => {
    const dimmer = document.querySelector(".dimmer input");
    dimmer.value = 90;
    dimmer.dispatchEvent(new Event("input", { bubbles: true }));
    for (let frame = 0; frame < 2; frame++) await new Promise(requestAnimationFrame);
    return dimmer.getBoundingClientRect().toJSON();
  });
  assert.ok(box.width >= 50, `${where}, the dimmer is ${box.width} pixels wide`);
  assert.equal(await brightness(), "90");

  const at = (part) => [{ x: box.x + box.width * part, y: box.y + box.height / 2 }];
  await tab.send("Input.dispatchTouchEvent", { type: "touchStart", touchPoints: at(0.8) });
  for (const part of [0.4, 0.2, 0]) {
    await tab.send("Input.dispatchTouchEvent", { type: "touchMove", touchPoints: at(part) });
  }

  await tab.send("Input.dispatchTouchEvent", { type: "touchEnd", touchPoints: [] });
  assert.equal(await brightness(), "0", `${where}, a finger didn't slide the dimmer to 0`);
}

await withTab(async (tab, address) => {
  await visit(tab, address, true);
  for (const pixels of [20, 16]) {
    await setText(tab, pixels);
    for (const [width, height] of ticketWindows) {
      await resize(tab, width, height);
      await slideDimmerToZero(tab, `At ${width} by ${height} with text at ${pixels}`);
    }
  }
});
