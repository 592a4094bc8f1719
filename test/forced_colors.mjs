#!/usr/bin/env node
// With the system's forced colors, the page still shows what the player has done.
import assert from "node:assert/strict";
import { difference, withTab } from "./support/browser.mjs";

// Two looks are plainly unlike if this share of their pixels differs by a quarter of the range.
const plain = 0.05;

function expectUnlike(theme, looks) {
  const names = Object.keys(looks);
  for (const [index, one] of names.entries()) {
    for (const other of names.slice(index + 1)) {
      const share = difference(looks[one], looks[other], 64);
      assert(share > plain, `in the ${theme} theme, ${one} looks like ${other} (${share})`);
    }
  }
}

async function expectOpaque(tab, theme, selector) {
  await tab.setStyle(selector, "visibility", "visible");
  const overThePage = await tab.picture(selector, { inset: 12 });
  await tab.setStyle(".game", "visibility", "hidden");
  const alone = await tab.picture(selector, { inset: 12 });
  await tab.setStyle(".game", "visibility", "");
  assert.equal(difference(overThePage, alone, 2), 0, `in the ${theme} theme, the page shows through ${selector}`);
}

async function checkTheCompass(tab, theme) {
  await tab.visit("lesson-3");
  await tab.press("ArrowDown ArrowDown ArrowDown Enter");
  const open = await tab.picture(".north");
  await tab.press("shift+n");
  expectUnlike(theme, {
    "a crossed-off arrow": await tab.picture(".north"),
    "an open one": open,
    "nothing": await tab.blankPicture(".north"),
  });
}

async function checkTheList(tab, theme) {
  const firstLesson = "[aria-label^='Lesson 1']";
  await tab.visit("lesson-3");
  await tab.click(".opener");
  const unsolved = await tab.picture(firstLesson);
  await tab.visit("lesson-1");
  await tab.solveFirstLesson();
  await tab.visit("lesson-3");
  await tab.click(".opener");
  expectUnlike(theme, { "a solved lake": await tab.picture(firstLesson), "an unsolved one": unsolved });
  await expectOpaque(tab, theme, ".atlas");
}

const failures = [];
for (const theme of ["dark", "light"]) {
  for (const check of [checkTheCompass, checkTheList]) {
    await withTab(["--disable-gpu"], async (tab) => {
      await tab.setMedia({ "forced-colors": "active", "prefers-color-scheme": theme });
      await check(tab, theme).catch((failure) => failures.push(failure.message));
    });
  }
}

assert.deepEqual(failures, []);
