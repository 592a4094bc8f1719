#!/usr/bin/env node
// The lake comes back by itself when the browser's graphics restart.
import assert from "node:assert/strict";
import { becomesTrue, difference, withTab } from "./support/browser.mjs";

// These have the canvases drawn by a GPU, though it's one that's made of software.
const accelerated = [
  "--enable-gpu",
  "--ignore-gpu-blocklist",
  "--use-gl=angle",
  "--use-angle=swiftshader",
  "--enable-gpu-rasterization",
  "--enable-unsafe-swiftshader",
];

// Returns once the browser has given the lake's canvas back.
async function restartGraphics(tab) {
  await tab.run(() => {
    window.isRestored = false;
    document.querySelector("#lake").addEventListener("contextrestored", () => (isRestored = true));
  });
  await tab.sendToBrowser("Browser.crashGpuProcess");
  assert(await becomesTrue(() => tab.run(() => isRestored)), "the graphics didn't restart");
}

async function expectPicture(tab, before, when) {
  const isBack = async () => difference(before, await tab.picture("#lake"), 8) === 0;
  assert(await becomesTrue(isBack), `the lake isn't drawn as before, ${when}`);
}

for (const flags of [accelerated, ["--disable-gpu"]]) {
  await withTab(flags, async (tab) => {
    await tab.setMedia();
    await tab.visit("lesson-3");
    await tab.press("ArrowDown shift+ArrowDown");
    const before = await tab.picture("#lake");
    await restartGraphics(tab);
    await expectPicture(tab, before, `with ${flags[0]}`);
    assert.match((await tab.texts(".plates li"))[0], /has 2 of 4 cells/);
    await tab.click("[aria-label=Undo]");
    assert.match((await tab.texts(".plates li"))[0], /has 1 of 4 cells/);
  });
}
