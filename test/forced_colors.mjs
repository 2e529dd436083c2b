#!/usr/bin/env node
// The page under a high-contrast theme, judged by the pixels that Chromium draws.
import { bookmark, check } from "./support/chromium.mjs";

// This runs in the page. It finds each icon in a match, and the first line of each text.
function marks_in(selector) {
  const marks = [];
  for (const part of document.querySelectorAll(`:is(${selector}), :is(${selector}) *`)) {
    if (!part.checkVisibility() || part.closest(".sr-only, :disabled")) continue;
    if (part.matches("svg")) {
      const name = part.closest("button, [aria-label]").ariaLabel ?? part.parentElement.textContent;
      marks.push({ name: `the icon of ${name}`, box: part.getBoundingClientRect().toJSON() });
    }

    for (const text of part.childNodes) {
      if (text.nodeType !== Node.TEXT_NODE || !/\w/.test(text.data)) continue;
      const range = new Range();
      range.selectNode(text);
      marks.push({ name: `"${text.data.slice(0, 30)}"`, box: range.getClientRects()[0].toJSON() });
    }
  }
  return marks;
}

// This runs in the page too. It gives the luminance of each pixel in each box of a picture.
async function luminances(png, boxes) {
  const bytes = Uint8Array.from(atob(png), (letter) => letter.charCodeAt(0));
  const pen = new OffscreenCanvas(innerWidth, innerHeight).getContext("2d");
  pen.drawImage(await createImageBitmap(new Blob([bytes])), 0, 0);
  const linear = (level) => (level <= 10 ? level / 3294.6 : ((level / 255 + 0.055) / 1.055) ** 2.4);
  return boxes.map(({ x, y, width, height }) => {
    const { data } = pen.getImageData(x + 1, y + 1, width - 2, height - 2);
    return Array.from({ length: data.length / 4 }, (_, pixel) => {
      const [red, green, blue] = [0, 1, 2].map((channel) => linear(data[4 * pixel + channel]));
      return 0.2126 * red + 0.7152 * green + 0.0722 * blue;
    });
  });
}

async function pixels_in(tab, boxes) {
  return tab.run(luminances, (await tab.send("Page.captureScreenshot", {})).data, boxes);
}

const box_of = (tab, selector) =>
  tab.run((target) => document.querySelector(target).getBoundingClientRect().toJSON(), selector);

const contrast = (a, b) => (Math.max(a, b) + 0.05) / (Math.min(a, b) + 0.05);

// Names each text or icon in which nothing stands out by 4.5 to 1 from the commonest color.
async function faint_in(tab, selector) {
  const marks = await tab.run(marks_in, selector);
  if (marks.length === 0) return [`nothing shows in ${selector}`];
  return (await pixels_in(tab, marks.map((mark) => mark.box))).flatMap((pixels, place) => {
    const shades = [...Map.groupBy(pixels, (pixel) => pixel).values()];
    const [[ground]] = shades.sort((a, b) => b.length - a.length);
    const best = Math.max(...shades.map(([shade]) => contrast(shade, ground)));
    return best < 4.5 ? [`${marks[place].name} has a contrast of ${best.toFixed(1)}`] : [];
  });
}

function in_both_themes(find_faults) {
  return async (tab) => {
    const faults = [];
    await tab.resize(1280, 800);
    for (const theme of ["light", "dark"]) {
      const features = [
        { name: "forced-colors", value: "active" },
        { name: "prefers-color-scheme", value: theme },
      ];
      await tab.send("Emulation.setEmulatedMedia", { features });
      faults.push(...(await find_faults(tab)).map((fault) => `${theme}: ${fault}`));
    }
    return faults;
  };
}

const sound = "[aria-label=Sound]";
const records = { stars: { snack: 2, zoo: 1 }, best_graze: 90 };

const grazing = bookmark({ graze: 9 }, "ROWBOAT");
const screens = [
  { game: grazing, within: ".game" },
  { game: bookmark({ meal: "woods" }, "FOXGLOVE I BRACKEN"), within: ".outcome, footer" },
  { game: bookmark({ meal: "snack" }), opener: "#meals", within: "dialog" },
  { game: grazing, opener: "#meals", within: "dialog" },
  { game: grazing, opener: ".bar .end", within: "dialog" },
  { game: grazing, opener: "footer button:last-of-type", within: "dialog" },
];

await check({
  "the speaker shows, with the sound on and off": in_both_themes(async (tab) => {
    await tab.open();
    const faults = await faint_in(tab, sound);
    await tab.click(sound);
    return [...faults, ...(await faint_in(tab, sound))];
  }),

  "the current choice can be read in the menu, and stands out": in_both_themes(async (tab) => {
    const faults = [];
    const choices = { "First Bites": { meal: "snack" }, "The Long Graze": { graze: 9 } };
    for (const [title, outing] of Object.entries(choices)) {
      const choice = `.meal[aria-label='${title}']`;
      const looks = [];
      for (const playing of [{ meal: "zoo" }, outing]) {
        await tab.open({ bookmark: bookmark(playing), records });
        await tab.click("#meals");
        looks.push(...(await pixels_in(tab, [await box_of(tab, choice)])));
      }

      faults.push(...(await faint_in(tab, choice)));
      const [other, current] = looks;
      const changed = current.filter((pixel, at) => contrast(pixel, other[at]) >= 3);
      if (changed.length < 0.05 * current.length) faults.push(`${title} doesn't look current`);
    }
    return faults;
  }),

  "every text and icon can be read on every screen, and in a button that's pointed at":
    in_both_themes(async (tab) => {
      const faults = [];

      // All of How to play fits this without scrolling.
      await tab.resize(1280, 1000);
      for (const { game, opener, within } of screens) {
        await tab.open({ bookmark: game, records });
        if (opener) await tab.click(opener);
        faults.push(...(await faint_in(tab, within)));

        // A button that has a state is drawn apart from the rest.
        const button = `:is(${within}) :is([aria-pressed], [aria-current=true], .primary)`;
        if (!(await tab.run((target) => document.querySelector(target) !== null, button))) continue;
        const { x, y } = await box_of(tab, button);
        await tab.send("Input.dispatchMouseEvent", { type: "mouseMoved", x: x + 9, y: y + 9 });
        await tab.settle();
        faults.push(...(await faint_in(tab, button)).map((fault) => `pointed at, ${fault}`));
        await tab.send("Input.dispatchMouseEvent", { type: "mouseMoved", x: 0, y: 0 });
      }
      return faults;
    }),
});
