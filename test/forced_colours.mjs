#!/usr/bin/env node
// The page under a contrast theme, judged by its pixels. A page test can't force colours.
import { withPage } from "./chromium.mjs";

// This runs in the page. For each word that shows in the selector's matches, it gives the luminance
// of the commonest pixel, which is its background, and the contrast of its lightest with its darkest.
async function measureWords(picture, selector) {
  const bitmap = await createImageBitmap(new Blob([Uint8Array.from(atob(picture), (c) => c.charCodeAt(0))]));
  const canvas = new OffscreenCanvas(bitmap.width, bitmap.height).getContext("2d", { willReadFrequently: true });
  canvas.drawImage(bitmap, 0, 0);

  const linear = (byte) => (byte <= 10 ? byte / 3294 : ((byte / 255 + 0.055) / 1.055) ** 2.4);
  function luminances(box) {
    const middle = [box.x, box.y + box.height * 0.25, box.width, box.height * 0.55];
    const { data } = canvas.getImageData(...middle.map((it) => Math.round(it * devicePixelRatio)));
    return Array.from({ length: data.length / 4 }, (_, at) =>
      0.2126 * linear(data[4 * at]) + 0.7152 * linear(data[4 * at + 1]) + 0.0722 * linear(data[4 * at + 2]));
  }

  // A context that's too long fades out on purpose.
  function isCutOff(box, element) {
    if (!element) return box.bottom > innerHeight;
    const [style, edges] = [getComputedStyle(element), element.getBoundingClientRect()];
    const fade = style.maskImage === "none" ? -1 : 24;
    const isInside = edges.left + fade <= box.left && box.right <= edges.right - fade
      && edges.top - 1 <= box.top && box.bottom <= edges.bottom + 1;
    return (style.overflow !== "visible" && !isInside) || isCutOff(box, element.parentElement);
  }

  const words = [], walker = document.createTreeWalker(document.body, NodeFilter.SHOW_TEXT);
  for (let node; (node = walker.nextNode()); ) {
    const element = node.parentElement;
    if (!element.closest(selector) || element.closest(":disabled")) continue;
    if (!element.checkVisibility({ visibilityProperty: true })) continue;
    for (const { 0: text, index } of node.data.matchAll(/[\p{Script=Latin}\d]+/gu)) {
      const range = new Range();
      range.setStart(node, index);
      range.setEnd(node, index + text.length);
      const box = range.getClientRects()[0];
      if (!box || isCutOff(box, element)) continue;
      const pixels = luminances(box).sort((a, b) => a - b);
      const [commonest] = [...Map.groupBy(pixels, (it) => it).values()].sort((a, b) => b.length - a.length);
      words.push({ text, background: commonest[0], contrast: (pixels.at(-1) + 0.05) / (pixels[0] + 0.05) });
    }
  }

  return words;
}

// This runs in the page, and gives each match a selector of its own.
function selectorsOf(selector) {
  const pathTo = (element) => element === document.body
    ? "body"
    : `${pathTo(element.parentElement)} > :nth-child(${[...element.parentElement.children].indexOf(element) + 1})`;
  return [...document.querySelectorAll(selector)].map(pathTo);
}

function report(fault) {
  console.error(fault);
  process.exitCode = 1;
}

for (const scheme of ["light", "dark"]) {
  await withPage(async (page) => {
    async function wordsIn(selector) {
      const words = await page.run(measureWords, (await page.send("Page.captureScreenshot")).data, selector);
      if (words.length === 0) throw new Error(`no words show in ${selector}`);
      return words;
    }

    async function expectReadable(where, selector) {
      const faint = (await wordsIn(selector)).filter((word) => word.contrast < 4.5);
      if (faint.length > 0) report(`${scheme}, ${where}: can't read ${faint.map((it) => it.text).join(" ")}`);
    }

    // Whatever is current, pressed or selected has colours of its own, and may have more under the pointer.
    async function expectAllReadable(where, within = "body") {
      await expectReadable(where, within);
      for (const state of ["[aria-current=true]", "[aria-pressed=true]", "[aria-selected=true]"]) {
        for (const selector of await page.run(selectorsOf, `${within} ${state}`)) {
          await page.hover(selector);
          await expectReadable(`${where}, under the pointer`, selector);
        }
      }
    }

    await page.send("Emulation.setDeviceMetricsOverride", { width: 1280, height: 1000, deviceScaleFactor: 2, mobile: false });
    await page.send("Emulation.setEmulatedMedia", {
      features: [
        { name: "forced-colors", value: "active" },
        { name: "prefers-color-scheme", value: scheme },
        { name: "prefers-reduced-motion", value: "reduce" },
      ],
    });
    await page.load();
    await expectReadable("the open sentence's context", ".context[aria-current=true]");
    await page.press("ArrowRight", "ArrowRight", "Shift+ArrowRight");
    await expectReadable("the open sentence's row", "#sentences [aria-current=true]");

    const [plain] = await wordsIn(".word:not(.selected)");
    for (const word of await wordsIn(".word.selected")) {
      const [darker, lighter] = [word.background, plain.background].sort((a, b) => a - b);
      if ((lighter + 0.05) / (darker + 0.05) < 3) report(`${scheme}: the selected ${word.text} doesn't stand out`);
    }

    await expectAllReadable("Label");

    // Sentence 5 has labels, one that's pressed, and warnings.
    await page.press("ArrowUp", "ArrowUp", "1");
    for (const place of [1, 2, 3, 4]) {
      await page.click(`[role=tab]:nth-child(${place})`);
      await expectAllReadable(`tab ${place}`);
    }

    await page.click("[role=tab]");
    for (const key of [";", "?", "Control+k"]) {
      await page.press(key);
      await expectAllReadable(`the dialog for ${key}`, "dialog");
      await page.press("Escape");
    }

    await page.paste(`[{"a"\n{"text":"Oslo","entities":[{"start":0,"end":9,"label":"LOC"}]}`);
    await expectAllReadable("Add sentences", "dialog");
  });
}
