#!/usr/bin/env node
// Plays the built page in Chromium, since a page test can't reach its Web Audio.
import assert from "node:assert/strict";
import { setTimeout as sleep } from "node:timers/promises";
import { ask, click, play, until } from "./chromium.mjs";

// This keeps the page's audio, and counts the notes that are begun and those that play to the end.
const eavesdropper = `
  var audio, begun = 0, heard = 0;
  const start = OscillatorNode.prototype.start;
  OscillatorNode.prototype.start = function (when) {
    audio = this.context;
    begun++;
    this.addEventListener("ended", () => heard++);
    start.call(this, when);
  };`;

async function suspendAudio() {
  await until("begun > 0 && heard === begun");
  await ask("audio.suspend().then(() => { begun = heard = 0 })");
  assert.equal(await ask("audio.state"), "suspended");
}

await play(eavesdropper, async () => {
  await click("Steady hand");
  await click("Take a sip");

  // The next sip is heard again, and so is the next throw.
  for (const move of ["Take a sip", "Throw"]) {
    await suspendAudio();
    await click(move);
    await until(`audio.state === "running" && heard > 0`);
  }

  // While the game is muted, neither makes a sound.
  await click("Skip ahead");
  await suspendAudio();
  await click("Sound");
  for (const move of ["Take a sip", "Throw", "Skip ahead"]) await click(move);
  await sleep(500);
  assert.equal(await ask("`${audio.state}, ${begun} notes`"), "suspended, 0 notes");
});
