#!/usr/bin/env node
// The page with a larger default font in the browser.
import { bookmark, check } from "./support/chromium.mjs";

async function set_device(tab, font, has_touch) {
  await tab.send("Page.setFontSizes", { fontSizes: { standard: font } });
  await tab.send("Emulation.setTouchEmulationEnabled", { enabled: has_touch });
  await tab.until(
    (size, is_coarse) =>
      matchMedia(`(width: ${innerWidth / size}rem)`).matches &&
      matchMedia("(pointer: coarse)").matches === is_coarse,
    font,
    has_touch,
  );
}

// This runs in the page. It names whatever doesn't show whole, or lies over something else.
function layout_faults() {
  const faults = [];
  const all = (selector) => [...document.querySelectorAll(selector)];
  const name = (part) => part.ariaLabel ?? (part.textContent || part.tagName);
  const expect_inside = (part, outer) => {
    const [a, b] = [part.getBoundingClientRect(), outer.getBoundingClientRect()];
    const past = Math.max(b.left - a.left, b.top - a.top, a.right - b.right, a.bottom - b.bottom);
    if (past > 0.5) faults.push(`${name(part)} sticks out by ${Math.round(past)} pixels`);
  };
  const expect_apart = (part, other) => {
    const [a, b] = [part.getBoundingClientRect(), other.getBoundingClientRect()];
    const across = Math.min(a.right, b.right) - Math.max(a.left, b.left);
    const down = Math.min(a.bottom, b.bottom) - Math.max(a.top, b.top);
    if (across > 0.5 && down > 0.5) faults.push(`${name(part)} lies over ${name(other)}`);
  };

  const page = document.documentElement;
  if (page.scrollWidth > page.clientWidth) faults.push("the page is wider than the screen");
  if (page.scrollHeight > page.clientHeight) faults.push("the page is taller than the screen");

  const parts = all(".bar h1, .bar button, .tally dt, .tally dd");
  if (parts.length < 11) faults.push("a button or a figure is missing");
  for (const [place, part] of parts.entries()) {
    expect_inside(part, part.closest(".bar"));
    if (part.scrollWidth > part.clientWidth) faults.push(`${name(part)} is cut off`);
    for (const other of parts.slice(place + 1)) expect_apart(part, other);
  }

  for (const icon of all(".bar svg")) {
    expect_inside(icon, icon.closest("button"));
    if (icon.getBoundingClientRect().width < 12) faults.push("an icon is squeezed");
  }

  if (all("#meals .name")[0].clientWidth < 40) faults.push("the meal's number is cut off");

  // Taller bars mustn't cost the scene its speech or its result.
  const [bubble, scene] = [all(".bubble")[0], all(".scene")[0]];
  expect_inside(bubble, scene);
  for (const other of all("[aria-label^='Cough up'], .outcome")) expect_apart(bubble, other);
  for (const part of all(".outcome *")) expect_inside(part, part.closest(".outcome"));
  return faults;
}

// Phones that are held either way, larger windows, and those just past each change of layout.
function windows_for(font) {
  const edges = [24, 30, 44].map((rems) => [rems * font + 1, 800]);
  const phones = [[320, 353], [320, 480], [360, 640], [400, 400], [480, 320], [740, 360]];
  return [...phones, [480, 480], [1280, 800], ...edges];
}

// A graze with long figures and a long report, one that's over, and a meal with a long name.
const games = [
  bookmark({ graze: 21302 }, "PILGRIM PANTHER I LOLLIPOP BEEFSTEAK R DOCTOR ARTICHOKE"),
  bookmark({ graze: 16693 }, "TORNADO -S R GARLAND TEMPLATE STARLIT N MANDRAKE -P A ALLIGATOR WARDROBE"),
  bookmark({ meal: "woods" }, "FOXGLOVE I BRACKEN"),
];

await check({
  async "after ROWBOAT, a phone shows all the buttons and figures"(tab) {
    const faults = [];
    for (const font of [20, 24]) {
      for (const [width, height] of [[360, 640], [320, 480]]) {
        await tab.resize(width, height);
        await set_device(tab, font, true);
        await tab.open({ bookmark: bookmark({ graze: 9 }) });
        await tab.click("[aria-label='Feed ROWBOAT']");
        await tab.until(() => document.querySelector("#nourishment").textContent === "18");
        for (const fault of await tab.run(layout_faults)) {
          faults.push(`font ${font}, ${width} by ${height}: ${fault}`);
        }
      }
    }
    return faults;
  },

  async "with any font up to 24 pixels, everything shows whole in any shape of window"(tab) {
    const faults = [];
    for (const game of games) {
      await tab.open({ bookmark: game, records: { best_graze: 9000 } });
      for (const [font, has_touch] of [[18, true], [20, false], [24, false], [24, true]]) {
        await set_device(tab, font, has_touch);
        for (const [width, height] of windows_for(font)) {
          await tab.resize(width, height);
          for (const fault of await tab.run(layout_faults)) {
            faults.push(`font ${font}${has_touch ? " with touch" : ""}, ${width} by ${height}: ${fault}`);
          }
        }
      }
    }
    return faults;
  },

  async "the menu and How to play fit a phone's width"(tab) {
    const faults = [];
    for (const button of ["#meals", ".bar .end"]) {
      await tab.open({ records: { stars: { snack: 3, zoo: 3, sea: 3, sky: 3 } } });
      await tab.click(button);
      for (const font of [18, 20, 24]) {
        await set_device(tab, font, true);
        for (const width of [320, 360, 19 * font + 1]) {
          await tab.resize(width, 640);
          const spills = await tab.run(() =>
            [...document.querySelectorAll("dialog, .example")]
              .filter((part) => part.scrollWidth > part.clientWidth)
              .map((part) => part.className),
          );
          faults.push(...spills.map((part) => `font ${font}, ${width} wide: ${part} spills over`));
        }
      }
    }
    return faults;
  },
});
