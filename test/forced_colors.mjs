#!/usr/bin/env node
// With the system's forced colors, the page still shows what the player has done. Each check takes
// a picture of one element in each of its states, and no two may look alike.
import assert from "node:assert/strict";
import { difference, withTab } from "./support/browser.mjs";

// Two looks are plainly unlike if this share of their pixels differs by a quarter of the range.
const plain = 0.05;

function lookalikes(thing, looks) {
  const states = Object.keys(looks);
  return states.flatMap((one, index) =>
    states
      .slice(index + 1)
      .filter((other) => difference(looks[one], looks[other], 64) < plain)
      .map((other) => `${thing} looks the same when ${one} and when ${other}`),
  );
}

// The keys that leave plate A's north arrow in each state, from its number.
const arrowStates = {
  "open": "",
  "chosen": "n",
  "crossed off": "shift+n",
  "forbidden": "ArrowDown shift+n ArrowUp shift+ArrowDown ArrowUp",
};

async function arrows(tab) {
  const [choosing, crossingOff] = [{}, {}];
  for (const [state, keys] of Object.entries(arrowStates)) {
    await tab.visit("lesson-3");
    await tab.click("[aria-label='Start over']");
    await tab.press(`ArrowDown ${keys} Enter`);
    choosing[state] = await tab.picture(".north");
    await tab.click(".mode");
    crossingOff[state] = await tab.picture(".north");
  }

  const absent = await tab.blankPicture(".north");
  return [
    ...lookalikes("an arrow", { ...choosing, absent }),
    ...lookalikes("with Cross off, an arrow", { ...crossingOff, absent }),
  ];
}

async function lakes(tab) {
  const looks = {};
  for (const state of ["unsolved", "solved"]) {
    for (const [lake, where] of [["lesson-3", "closed"], ["lesson-1", "open"]]) {
      await tab.visit(lake);
      await tab.click(".opener");
      looks[`${state} and ${where}`] = await tab.picture("[aria-label^='Lesson 1']", { inset: -3 });
    }

    await tab.visit("lesson-1");
    if (state === "unsolved") await tab.solveFirstLesson();
  }

  return lookalikes("a lake", looks);
}

async function toggles(tab) {
  const found = [];
  await tab.visit("lesson-3");
  await tab.press("ArrowDown Enter");
  for (const toggle of [".mode", ".segmented button:last-child"]) {
    const off = await tab.picture(toggle);
    await tab.click(toggle);
    found.push(...lookalikes(toggle, { off, on: await tab.picture(toggle) }));
  }

  return found;
}

async function litPairs(tab) {
  await tab.visit("lesson-3");
  await tab.press("ArrowDown ArrowDown shift+ArrowDown");
  const lit = await tab.picture(".fits");
  await tab.run(() => document.querySelector(".fits").classList.replace("fits", "was-lit"));
  return lookalikes("a chart's pair", { lit, unlit: await tab.picture(".was-lit") });
}

async function dialogs(tab) {
  const found = [];
  for (const opener of [".opener", "[aria-label='How to play']"]) {
    await tab.visit("lesson-3");
    await tab.click(opener);
    await tab.setStyle("dialog", "visibility", "visible");
    const overThePage = await tab.picture("dialog", { inset: 12 });
    await tab.setStyle(".game", "visibility", "hidden");
    const alone = await tab.picture("dialog", { inset: 12 });
    if (difference(overThePage, alone, 2) > 0) found.push(`the page shows through ${opener}'s dialog`);
  }

  return found;
}

const faults = [];
for (const theme of ["dark", "light"]) {
  await withTab(["--disable-gpu"], async (tab) => {
    await tab.setMedia({ "forced-colors": "active", "prefers-color-scheme": theme });
    for (const check of [toggles, litPairs, dialogs, arrows, lakes]) {
      faults.push(...(await check(tab)).map((fault) => `${theme}: ${fault}`));
    }
  });
}

assert(faults.length === 0, faults.join("\n"));
