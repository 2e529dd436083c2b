#!/usr/bin/env node
// The page with a larger default font in the browser.
import { bookmark, check } from "./support/chromium.mjs";

async function set_device(tab, font, has_touch) {
  await tab.send("Page.setFontSizes", { fontSizes: { standard: font } });
  await tab.send("Emulation.setTouchEmulationEnabled", { enabled: has_touch });
  await tab.until(
    (size, is_coarse) =>
      matchMedia(`(width: ${innerWidth / size}rem)`).matches &&
      matchMedia("(pointer: coarse)").matches === is_coarse,
    font,
    has_touch,
  );
}

// This runs in the page. It names each button or figure of the bars that doesn't show whole.
function faults_in_bars() {
  const faults = [];
  const page = document.documentElement;
  const parts = [...document.querySelectorAll(".bar button, .tally dt, .tally dd")];
  for (const part of parts) {
    const box = part.getBoundingClientRect();
    const name = part.ariaLabel ?? part.textContent;
    const past = Math.max(-box.left, -box.top, box.right - innerWidth, box.bottom - innerHeight);
    if (past > 0.5) faults.push(`${name} sticks out by ${Math.round(past)} pixels`);
  }

  if (parts.length < 10) faults.push("a button or a figure is missing");
  if (page.scrollWidth > page.clientWidth) faults.push("the page is wider than the screen");
  return faults;
}

await check({
  async "after ROWBOAT, a phone shows all the buttons and figures"(tab) {
    const faults = [];
    for (const font of [20, 24]) {
      for (const [width, height] of [[360, 640], [320, 480]]) {
        await tab.resize(width, height);
        await set_device(tab, font, true);
        await tab.open({ bookmark: bookmark({ graze: 9 }) });
        await tab.click("[aria-label='Feed ROWBOAT']");
        await tab.until(() => document.querySelector("#nourishment").textContent === "18");
        for (const fault of await tab.run(faults_in_bars)) {
          faults.push(`font ${font}, ${width} by ${height}: ${fault}`);
        }
      }
    }
    return faults;
  },
});
