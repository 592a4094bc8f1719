#!/usr/bin/env node
// The lake comes back by itself when the browser's graphics restart.
import assert from "node:assert/strict";
import { becomesTrue, difference, withTab } from "./support/browser.mjs";

// These have the canvases drawn by a GPU, though it's one that's made of software.
const accelerated = [
  "--enable-gpu",
  "--ignore-gpu-blocklist",
  "--use-gl=angle",
  "--use-angle=swiftshader",
  "--enable-gpu-rasterization",
  "--enable-unsafe-swiftshader",
];

// Returns once the browser has given the lake's canvas back.
async function restartGraphics(tab, { isHidden = false } = {}) {
  await tab.run(() => {
    window.isRestored = false;
    document.querySelector("#lake").addEventListener("contextrestored", () => (isRestored = true));
  });
  const crash = () => tab.sendToBrowser("Browser.crashGpuProcess");
  await (isHidden ? tab.whileHidden(crash) : crash());
  assert(await becomesTrue(() => tab.run(() => isRestored)), "the graphics didn't restart");
}

async function expectPicture(tab, before, when) {
  const isBack = async () => difference(before, await tab.picture("#lake"), 8) === 0;
  assert(await becomesTrue(isBack), `the lake isn't drawn as before, ${when}`);
}

for (const flags of [accelerated, ["--disable-gpu"]]) {
  await withTab(flags, async (tab) => {
    await tab.setMedia();
    await tab.visit("lesson-3");
    await tab.press("ArrowDown shift+ArrowDown");
    const before = await tab.picture("#lake");
    await restartGraphics(tab);
    await expectPicture(tab, before, `with ${flags[0]}`);
    assert.match((await tab.texts(".plates li"))[0], /has 2 of 4 cells/);
    await tab.click("[aria-label=Undo]");
    assert.match((await tab.texts(".plates li"))[0], /has 1 of 4 cells/);
  });
}

// Keeps a list of every canvas that the page draws on, whether or not it's shown.
function listPens() {
  window.pens = [];
  const { getContext } = HTMLCanvasElement.prototype;
  HTMLCanvasElement.prototype.getContext = function (...args) {
    const pen = getContext.apply(this, args);
    if (!pens.includes(pen)) pens.push(pen);
    return pen;
  };
}

// Does to one canvas what the HTML standard says that losing and restoring its context does.
function wipe(index) {
  pens[index].reset();
  for (const name of ["contextlost", "contextrestored"]) {
    pens[index].canvas.dispatchEvent(new Event(name));
  }
}

await withTab(["--disable-gpu"], async (tab) => {
  await tab.setMedia();
  await tab.send("Page.enable");
  await tab.send("Page.addScriptToEvaluateOnNewDocument", { source: `(${listPens})()` });
  await tab.visit("lesson-3");
  const before = await tab.picture("#lake");
  for (let index = await tab.run(() => pens.length - 1); index >= 0; index--) {
    await tab.visit("lesson-3");
    await tab.run(wipe, index);
    await tab.settle();
    await expectPicture(tab, before, `after losing just canvas ${index}`);
  }
});

await withTab(accelerated, async (tab) => {
  await tab.setMedia();
  await tab.visit("lesson-1");
  await tab.press("h");
  const hinted = await tab.picture("#lake");
  await restartGraphics(tab, { isHidden: true });
  await expectPicture(tab, hinted, "after a restart while its tab was hidden");

  await tab.solveFirstLesson();
  const adrift = await tab.picture("#lake");
  await restartGraphics(tab);
  await expectPicture(tab, adrift, "after a second restart, while it's adrift");
});
